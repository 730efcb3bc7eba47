# The Mill Behind Them All

A supplier questionnaire that's passed up a clothing brand's supply chain, and shows when its separate factories all depend on the same distant mill.

A sourcing manager adds the brand's factories, and each is mailed a form that asks who supplies its fabric. Every source that's named gets the same form, and sees nothing else. The brand gets a diagram on which it can close any one supplier and see what stops, a ranking of those risks, and a list of whom to chase. It can also send reminders, enter an answer that came by phone, and merge a mill that was named under two addresses.

    ADMIN_EMAIL=you@example.com ADMIN_PASSWORD=a-long-password stet run --watch

Open http://127.0.0.1:8081, sign in, and name your brand or look at the example. Until mail is set up, each mail is printed, so you can play a supplier in a private window. Invite sourcing managers from People. Any admin can demote or disable another. It needs Node 22.15 or later.

NOTES.md has the rules and the open questions. Start reading the code at share/chain.stet, which works out what stops, src/state.stet, which has the data and its rules, and src/access.stet, which says who sees it. The page is in site/.

## What's proved, and what's only tested
`stet prove --thorough` checks the proofs, and `stet test --thorough --scripts` runs the tests.

| Rule | How far it's shown |
|-|-|
| A business stops just when it closes, or every source of one of its materials stops. Nothing stops that isn't downstream | Proved for any chain, as is the list of the factories that would stop |
| The risks have every supplier that could stop a factory, and the list to chase has just the businesses that haven't answered. Each has the right factories, with the most first | Proved for any chain. The order of ties is only tested |
| The chain never has a loop | Checked on every change. The search is proved to find a loop just when there is one. Reading the saved answers into that search is only tested |
| Only a business's contact or the brand changes its answer, and the answer records who did | Proved for every mutation. Finding which business an account is the contact for is only tested |
| Only the brand changes its name, its factories, its merges or an existing contact | Proved for every mutation |
| Every source that's named has a form | Checked on every change. That its mail goes is only tested |
| A supplier sees only its own form | Answers and contacts are private rows, and the compiler checks which functions can open them. That no reply gives away more is only tested, by playing scenes with a secret and without it. A refused loop does tell a supplier something, as NOTES.md says |

Joining the saved answers into a chain is only tested, against a plain model on generated answers. So are merges, the diagram and all else on the page, with examples. A script runs a chain of 1,000 businesses through the built server. Nothing checks that an answer is true.

## Stet's parts
The page uses the look, data_table, zoomable, dialog, menus, toasts, tooltips, combobox, relative_time and icons. It leaves these:
- tree_view, since a chain isn't a tree. It would draw the shared mill once under each factory, and so hide that it's shared.
- panes, since the findings are a narrow column that has to drop below the diagram on a phone.
- MultiSelect for a material's sources, since each has a name and an address, and offering known suppliers would give them away.

## Putting it online
Stet's pages are experimental.

For a hosting service, run `stet release --verify --target x86_64-linux-gnu` and then `stet deploy docker`, which adds a Dockerfile and out/backup. Ship everything in out/, and give it these settings. `stet doc DEPLOY BACKUPS` has the rest.
- HOST=0.0.0.0 serves other machines, and PORT is 8080 by default. HOSTS lists the names that people call it by, separated by commas, such as notes.example.com or a router's nas.lan or nas.fritz.box. The server refuses any other, apart from an address or a local name such as localhost.
- STET_BEHIND_PROXY=https says that a proxy in front of it handles TLS. With no proxy, as on a local network, set it to `none`. Passwords and cookies then travel unencrypted.
- DATA is the folder that it saves in, which has to be on a disk that lasts. After the first start, set DATA_THERE=1, so that it won't start empty if that disk is missing. Back it up with `out/backup --from FOLDER --to NEW_FOLDER`, and never with cp.
- ADMIN_EMAIL and ADMIN_PASSWORD add an admin. Use an address that's yours, since its mail can reset the password. If no admin can sign in, a new address adds another.
- SMTP is the mail relay's HOST:PORT, and SMTP_LOGIN is user:password@HOST if it needs a login. MAIL_FROM is the sender's address, and SITE_URL is where a mail's links lead.
