# The Mill Behind Them All

A supplier questionnaire that's passed up a clothing brand's supply chain, and shows when its separate factories all depend on the same distant mill.

A sourcing manager adds the brand's factories, and each is mailed a form that asks who supplies its fabric. Every source that's named gets the same form, and sees nothing else. The brand gets a diagram on which it can close any businesses, towns and countries and see what stops, a ranking of the suppliers that are risks, another of places, and a list of whom to chase. It can also send reminders, see whose mail didn't go, enter an answer that came by phone, set a business's place, change a contact, and merge a mill that was named under several addresses.

    ADMIN_EMAIL=you@example.com ADMIN_PASSWORD=a-long-password stet run --watch

Open http://127.0.0.1:8081, sign in, and name your brand or look at the example. Until mail is set up, each mail is printed, so you can play a supplier in a private window. Invite sourcing managers from People. Any admin can demote or disable another. It needs Node 22.15 or later.

NOTES.md has the rules and the open questions. Start reading the code at share/chain.stet, which works out what stops, share/whereabouts.stet, which works out where each business is, src/state.stet, which has the data and its rules, and src/access.stet, which says who sees it. The page is in site/.

## Places, and their limits
A place is a country from a list, with an optional typed town. A business's place is what the brand set, or else what its own answer says, or else as much as its customers agree on. Its screen shows who said what.

As a town is typed, up to eight known ones are offered, and any other can still be typed. The brand is offered those on Places and on the open form. A supplier is offered only those on its own form, since it mustn't learn of any other.

- **Two spellings make two towns.** Case and spacing don't matter, but Tirupur and Tiruppur are two, as are Izmir and İzmir, and closing one leaves the other open. Offers can't stop two suppliers from differing. Look for such pairs on Places, and set the place of the businesses in one of them.
- **An old location gives a place only if it's a listed country's name, in any case, or ends in a comma and one.** So "Gazipur, bangladesh" and "India" do. "near Tirupur", "Dhaka Bangladesh" and "Izmir, Turkey" don't, since the list has Türkiye, and Turkey only finds that in a field. Those are still shown, and Places lists their businesses as lacking a country unless someone else gives one.
- A business with no town never closes with a town, and one with no place closes with none. So a place's figures are the least that it would lose.
- The list, in share/countries.stet, has the countries and territories of ISO 3166-1, and Kosovo.
- A link has room for some 500 businesses that were added one by one, or fewer behind some proxies. A town or a country counts as one.

## The limits on mail
Each new address that a supplier names is mailed in the brand's name. Its form is held instead if:
- that supplier is outside the chain, because no factory's answers lead to it; or
- naming it takes the suppliers inside the chain past 500 addresses, between them, in the last 24 hours. An address counts when a form first names it, in the form's order, whether or not it was already known, and even if it's held.

What the brand enters is never held or counted. A held address gets no mail and has no form to open, until the brand sends it or adds it as a factory. The map says how many in the chain are held. One form can also name only 400 addresses over its life.

That leaves these possible:
- A supplier inside the chain can have 500 forms a day mailed to addresses of its choosing, by naming some of its own and answering those forms too. If it then drops them from its answer, they don't show in the chain.
- It can use up the day's 500, so that honest suppliers' new sources wait for the brand. So can a busy day.
- Held addresses are still saved, and are never removed. Every open form, in the chain or out of it, can add 400, and each one slows every answer a little. The brand can only disable those accounts one by one.
- A supplier can name an address from outside the chain first, so that it's held when an honest one names it. It then shows as "Not sent yet".
- The map's button sends every held form in the chain, whoever named it, so look at To chase first.
- A supplier who names an address of its own can notice a hold, and so learn that it has left the chain or that the day's 500 are used up.
- The codes to join and the links to reset a password aren't forms, and aren't counted. They don't carry the brand's name.

## What's proved, and what's only tested
`stet prove --thorough` checks the proofs, and `stet test --thorough --scripts` runs the tests.

| Rule | How far it's shown |
|-|-|
| The brand's chain has every factory and all that they draw on, once each, and nothing else. Each business has just the sources in its saved answer, counting merges, and is unanswered just when it has no answer. It has the places in that answer, and the brand's setting | Proved of every chain that the server sends (src/mapping_spec.stet). That each source finds its place is checked on every call, which panics if one doesn't. So is that no name in it sets a direction of text. Otherwise its names, addresses, dates and marks on mail are only tested. So are reading an old location, and which spellings are one town |
| However many close, a business stops just when it closes, or every source of one of its materials stops. Closing more never saves anyone, and nothing stops that isn't downstream | Proved for any chain and any closure, as is the list of the factories that would stop, and that this is what the saved answers imply. Turning the map's choices or a link into that closure is only tested |
| A business's place is the brand's setting, or else its own answer's, or else as much as its customers in the chain agree on | Proved for any chain (share/whereabouts.stet). That a town without a country is refused is only tested |
| Every town and country that has a business is ranked once, by the factories that close plus those that stop. A town closes just the businesses that are known to be in it. "Only together" marks just those that no single business there would stop | Proved for any chain, as are the places that would stop a business, and the list of those that lack a country or a town, with the most factories downstream first. Parting the towns from the countries, the order of ties, shared ranks, a town's spelling and the download are only tested |
| The towns offered are known ones, in the chosen country, whose names contain what's typed. Each comes once, those that begin with it first and otherwise alphabetically, and one is left out only for eight that come no later | Proved for any list of known towns (share/towns.stet). Gathering that list from Places and the form, which spelling is offered, and how case and accents are ignored are only tested. So is that a supplier is offered only its own form's towns, that what's typed is saved unless an offer is picked, and that an offer moves no business |
| The risks have just the suppliers that could stop a factory, and the list to chase has just the businesses that haven't answered. Each is listed once, with the right factories, and the most first | Proved for any chain, as is the order of ties among the unanswered. Tiers, the order of ties among risks, and shared ranks are only tested |
| The chain never has a loop | Checked on every change to an entry, an answer or a merge. The search is proved to find a loop in the saved answers just when there is one, and every mutation is proved either to leave those rows alone or to save no loop. That a merge or an undo is refused only if it would make one is only tested |
| When the brand's answer would make a loop, the refusal marks the first source that's in the loop or depends on it | Proved of `on_behalf.answer`. That there's always such a source is checked on every call, which panics if there isn't. The refusal's words, and where the page puts them, are only tested |
| Only a business's contact or the brand changes its answer, and the answer records who did | Proved for every mutation, as is finding the business from a person's address. That this address is their account's, and never changes, is checked on every change. Signing in, mailing a code to join, and who may give out the brand's roles are only tested |
| Only the brand changes its name, its factories, its merges, an existing contact or its setting of a place | Proved for every mutation |
| A change of contact, even back to an earlier one, loses no answer, changes no risk and moves nobody | Proved of `contacts.change`: the answers are untouched, every address counts as the business that it did, and the factories and each business's setting are the same. That takes it as given that addresses are in lower case and that every factory has an entry. That the same risks and places follow, what becomes of a duplicate's setting, which addresses are accepted, and that a refusal's advice works are only tested |
| Every source that's named has a form, which may be held, and an address has only one | Checked on every change. That its mail goes is only tested |
| No supplier gets a form mailed from outside the chain, or past the day's 500 | Checked on every change, against the record that's saved with each mail. Who is in the chain is proved, and so is which of a form's new addresses fit in what's left of the 500. Adding up the last 24 hours, finding the addresses that a form hasn't named before, and that no form is mailed without that record are only tested |
| A name that nobody could see is refused | Checked on every change. Which characters can be seen is only tested |
| A supplier's form shows nothing from the rest of the chain, and no place but those in its own answer | Proved (src/privacy.stet). It depends only on the brand's name, the business's own address and answer, who gave that, and whether the brand has made it a factory or named it as one, and whether its form is held or closed. The brand starts from that same form when it enters an answer |
| Answering tells a supplier nothing but whether its answer would make a loop | Proved of `forms.answer`. Its reply depends only on the supplier's own form, what it typed, and whether that makes a loop, so it never shows whether a source was known or held. A supplier can still learn from that by answering again and again, as NOTES.md says. That a valid answer passes the checks on what's typed, and then the rules in src/state.stet, is only tested |
| No other route tells a supplier anything of the chain | Answers, contacts and the brand's settings are private rows, and the compiler checks which functions can open them. The records of which addresses were mailed, held or refused aren't. The rest is only tested, by playing scenes with a secret and without it, and by trying each route as a stranger and as someone who has left |

The proofs trust Stet's store, cover calls that return, and say nothing of how long a reply takes. The rules about who may change what don't see rows that another release saved.

What a merge, an undo, sending a held form, setting a place, or adding or removing a factory does to the saved rows is only tested. src/model.tests plays generated runs of those and of answers, from suppliers and from the brand, and compares the replies, the chain, the places, the rankings, the forms and the mail with a plain model. src/holds.tests does the same for the day's 500. Suggested duplicates are tested on generated businesses, and the mark on failed mail with a relay that refuses, defers, stalls, hangs up or is down. Reminders, the diagram and all else on the page are tested with examples. A script runs a chain of 1,000 businesses through the built server. slow/flood.py, which the gate doesn't run, has suppliers name 36,000 addresses, and sends their forms to a real relay. Nothing checks that an answer is true.

## Stet's parts
The page uses the look, data_table, zoomable, dialog, menus, toasts, tooltips, combobox, relative_time and icons. It leaves these:
- tree_view, since a chain isn't a tree. It would draw the shared mill once under each factory, and so hide that it's shared.
- panes, since the findings are a narrow column that has to drop below the diagram on a phone.
- data_table for a group of lookalikes, which is a plain list with one button for each member.
- relative_time for a mail's first minute, when it would only say "now".
- Combobox for a town, which has just its list and keys under a plain field. A whole one in each of 360 rows slowed every key.
- MultiSelect for a material's sources, since each has a name and an address, and offering known suppliers would give them away.

## Putting it online
Stet's pages are experimental.

For a hosting service, run `stet release --verify --target x86_64-linux-gnu` and then `stet deploy docker`, which adds a Dockerfile and out/backup. Ship everything in out/, and give it these settings. `stet doc DEPLOY BACKUPS` has the rest.
- HOST=0.0.0.0 serves other machines, and PORT is 8080 by default. HOSTS lists the names that people call it by, separated by commas, such as notes.example.com or a router's nas.lan or nas.fritz.box. The server refuses any other, apart from an address or a local name such as localhost.
- STET_BEHIND_PROXY=https says that a proxy in front of it handles TLS. With no proxy, as on a local network, set it to `none`. Passwords and cookies then travel unencrypted.
- DATA is the folder that it saves in, which has to be on a disk that lasts. After the first start, set DATA_THERE=1, so that it won't start empty if that disk is missing. Back it up with `out/backup --from FOLDER --to NEW_FOLDER`, and never with cp.
- ADMIN_EMAIL and ADMIN_PASSWORD add an admin. Use an address that's yours, since its mail can reset the password. If no admin can sign in, a new address adds another.
- SMTP is the mail relay's HOST:PORT, and SMTP_LOGIN is user:password@HOST if it needs a login. MAIL_FROM is the sender's address, and SITE_URL is where a mail's links lead.
