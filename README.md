# The Mill Behind Them All

A supplier questionnaire that's passed up a clothing brand's supply chain, and shows when its separate factories all depend on the same distant mill.

A sourcing manager adds the brand's factories, and each is mailed a form that asks who supplies its fabric. Every source that's named gets the same form, and sees nothing else. The brand gets a diagram on which it can close any businesses, towns and countries and see what stops, a ranking of the suppliers that are risks, another of places, and a list of whom to chase. It can also send reminders, see whose mail didn't go, enter an answer that came by phone, set a business's place, change a contact, and merge a mill that was named under several addresses.

    ADMIN_EMAIL=you@example.com ADMIN_PASSWORD=a-long-password stet run --watch

Open http://127.0.0.1:8081, sign in, and name your brand or look at the example. Until mail is set up, each mail is printed, so you can play a supplier in a private window. Invite sourcing managers from People. Any admin can demote or disable another, which ends the invitations that they sent and that are still open. It needs Node 22.15 or later.

NOTES.md has the rules and the open questions. Start reading the code at share/chain.stet, which works out what stops, share/whereabouts.stet, which works out where each business is, src/state.stet, which has the data and its rules, and src/access.stet, which says who sees it. The page is in site/.

## Places, and their limits
A place is a country from a list, with an optional typed town. A business's place is what the brand set, or else what its own answer says, or else as much as its customers agree on. Its screen shows who said what.

As a town is typed, up to eight known ones are offered, and any other can still be typed. The brand is offered those on Places and on the open form. A supplier is offered only those on its own form, since it mustn't learn of any other.

- **Two spellings make two towns.** Case and spacing don't matter, and I, İ, ı and i are one letter, so Izmir and İzmir are one town. Any other accent still makes two. So Uşak and Usak are two, as are Tirupur and Tiruppur, and closing one leaves the other open. Offers can't stop two suppliers from differing. Look for such pairs on Places, and set the place of the businesses in one of them.
- **An old location gives a place only if it's a listed country's name, in any case, or ends in a comma and one.** So "Gazipur, bangladesh" and "India" do. "near Tirupur", "Dhaka Bangladesh" and "Izmir, Turkey" don't, since the list has Türkiye, and Turkey only finds that in a field. Those are still shown, and Places lists their businesses as lacking a country unless someone else gives one.
- A business with no town never closes with a town, and one with no place closes with none. So a place's figures are the least that it would lose.
- The list, in share/countries.stet, has the countries and territories of ISO 3166-1, and Kosovo.
- A link has room for some 500 businesses that were added one by one, or fewer behind some proxies. A town or a country counts as one.

## Duplicates, and their limits
Two businesses are suggested as one if their names differ only in case, spaces, punctuation or legal form, or if their addresses share a domain that isn't a mail provider's. The names and addresses of those that have been merged in count too. The brand decides, and can merge any two from either one's screen.

- **Legal forms are a fixed list:** A.Ş., Co, Company, Corp, GmbH, Inc, Limited, LLC, LLP, Ltd, PLC, Private, Pvt, S.A., S.p.A. and S.r.l., along with the word The. So "Ravi Mills LLP" is suggested with "Ravi Mills", and "Ravi Mills BV" isn't. Up to three that end a name can be punctuated in any way, as in S/A. Any other can only have full stops in it.
- Any other difference hides a duplicate, such as an accent, an abbreviation or a slip, unless the two share a domain.

## The limits on mail
Each new address that a supplier names is mailed in the brand's name. Its form is held instead if:
- that supplier is outside the chain, because no factory's answers lead to it; or
- naming it takes the suppliers inside the chain past 500 addresses, between them, in the last 24 hours. An address counts when a form first names it, in the form's order, whether or not it was already known, and even if it's held.

What the brand enters is never held or counted. A held address gets no mail and has no form to open, until the brand sends it or adds it as a factory. The map says how many in the chain are held. One form can also name only 400 addresses over its life.

That leaves these possible:
- A supplier inside the chain can have 500 forms a day mailed to addresses of its choosing, by naming some of its own and answering those forms too. If it then drops them from its answer, they don't show in the chain.
- It can use up the day's 500, so that honest suppliers' new sources wait for the brand. So can a busy day.
- Held addresses are still saved, and are never removed. Every open form, in the chain or out of it, can add 400, and each one slows every answer a little. The brand can only disable those accounts one by one.
- A supplier can name an address from outside the chain first, so that it's held when an honest one names it. It then shows as "Not sent yet".
- The map's button sends every held form in the chain, whoever named it, so look at To chase first.
- A supplier who names an address of its own can notice a hold, and so learn that it has left the chain or that the day's 500 are used up.
- The codes to join and the links to reset a password aren't forms, and aren't counted. They don't carry the brand's name.

## What's proved, and what's only tested
`stet prove --thorough` checks the proofs, and `stet test --thorough --scripts` runs the tests. "Checked" means that the server tests the rule as it runs, and refuses a change or a request that would break it.

These gaps apply to all the rules below:
- **The screens are only tested.** The proofs cover what's worked out, and not how it's shown or downloaded, or how what you type or press reaches them.
- **Which spellings are one town is only tested,** as is reading an old location. If one town is taken for two, its risk is understated and it's offered twice, though every proof holds.
- The proofs trust Stet's store, cover only calls that return, and say nothing of how long a reply takes. The rules on who may change what don't cover rows that another release saved.

| Rule | Proved or checked | Only tested |
|-|-|-|
| The brand's chain has every factory and all that they draw on, once each, and nothing else | Proved of every chain that the server sends. So is that each business has just the sources and places in its saved answer, counting merges, has the brand's setting of its place, and is unanswered just when it has no answer (src/mapping_spec.stet). It's checked that each source comes before its customer, and that no name in the chain sets a direction of text | The names, addresses, dates and marks on mail |
| A business stops just when it closes, or every source of one of its materials stops. Closing more never saves anyone, and nothing stops that isn't downstream | Proved for any chain, however many close. So is the list of factories that would stop, and that it follows from the saved answers | Which businesses a link or a choice on the map closes |
| A business's place is the brand's setting, or else its own answer's, or else as much as its customers in the chain agree on | Proved for any chain (share/whereabouts.stet) | That a town without a country is refused, and which of its customers' spellings is shown |
| Every town and country that has a business is ranked once, by the factories that close plus those that stop | Proved for any chain. So is that a town closes just the businesses known to be in it, and that "Only together" marks just the factories that no single business there would stop. So are the places that would stop a business, and the list of businesses that lack a country or a town | Splitting the ranking into towns and countries, the order and rank of ties, and which spelling is shown |
| The towns offered are known ones, in any chosen country, whose names contain what's typed. The first eight are offered, once each: those that begin with it, and then the rest, each alphabetically | Proved for any list of known towns (share/towns.stet) | Gathering that list from Places and the form, which spelling is offered, and ignoring case and accents. That what's typed is saved unless an offer is picked, and that an offer moves no business |
| Risks lists just the suppliers that could stop a factory by themselves, and To chase just the businesses that haven't answered. Each comes once, with the right factories, and those with the most come first | Proved for any chain. So is that To chase breaks a tie by who was asked earlier | Tiers, the order of ties in Risks, and shared ranks |
| The chain never has a loop | Checked on every change to a business, an answer or a merge. The check is proved to find a loop just when there is one, and no change can skip it | That a merge or an undo isn't refused as a loop when it makes none |
| If an answer that the brand enters would make a loop, it's told the first source that's in the loop or depends on it | Choosing that source is proved. It's checked that there is one | That the refusal names and marks the source that was chosen |
| Only a business's contact or the brand changes its answer, and the answer records who did | Proved for every change, as is finding the business from a person's address. It's checked that this address is their account's, and never changes | Signing in, mailing a code to join, and who may give out the brand's roles |
| No open invitation outlasts the admin who sent it | Checked on every change, against the record of who last sent each. It's checked that this names whoever saved it | That sending an invitation saves that record, that an ended one's link is refused, and that one with no record ends when any admin is next removed |
| Only the brand changes its name, its factories, its merges, an existing contact or its setting of a place | Proved for every change | |
| A change of contact, even back to an earlier one, loses no answer, changes no risk and moves nobody | It's proved that the answers, the factories and each business's setting stay the same, and that every address still counts as the same business. That assumes that addresses are in lower case, and that every factory is a listed business (src/contacts.stet) | That the same risks and places follow, what becomes of a duplicate's setting, which addresses are accepted, and that a refusal's advice works |
| Every source that's named has a form, which may be held, and an address has only one | Checked on every change | That its mail goes |
| A supplier can't have a form mailed if it's outside the chain, or once the day's 500 are used up | Checked on every change, against the record that's saved with each mail. Who is in the chain is proved, and so is which of a form's new addresses fit in what's left of the 500 | Adding up the last 24 hours, finding which addresses are new to a form, and that no form is mailed without that record |
| A name that nobody could see is refused | Checked on every change | Which characters can be seen |
| A supplier's form shows nothing from the rest of the chain, and no place but those in its own answer | It's proved that the form that the server sends depends only on the brand's name, the business's own address and answer, who gave that answer, whether the form is held or closed, and whether the business is a factory and under what name (src/privacy.stet). The brand is sent that same form when it enters an answer. But it's also offered the towns on Places, and the supplier sees any that it picks and saves | That a factory's suggested name is the brand's, and never a customer's. That a supplier is offered only its own form's towns |
| Answering tells a supplier nothing but whether its answer would make a loop | It's proved that the reply depends only on the supplier's own form, what it typed, and whether that makes a loop (src/forms.stet). So it never shows whether a source was known or held. But by trying one address after another, a supplier can learn who lies downstream of it | That a valid answer is accepted |
| Nothing else that a supplier can ask the server tells it anything of the chain | The compiler checks which functions can read answers, contacts and the brand's settings of places. It doesn't do that for accounts, factories, merges or the records of mail | The rule itself, by playing scenes with a secret and without it, and by trying each route as a stranger and as someone who has left |

What a merge, an undo, sending a held form, setting a place, or adding or removing a factory does to the saved rows is only tested. src/model.tests plays generated runs of those and of answers, from suppliers and from the brand, and compares the replies, the chain, the places, the rankings, the forms and the mail with a plain model. src/holds.tests does the same for the day's 500. Invitations are tested on generated runs of changes to the accounts. Suggested duplicates are tested on generated businesses, spellings and merges, and the mark on failed mail with a relay that refuses, defers, stalls, hangs up or is down. That picking a country or a town saves nothing is tested in each kind of field, with Enter, the arrows and a click. Reminders, the diagram and all else on the page are tested with examples. A script runs a chain of 1,000 businesses through the built server. slow/flood.py, which the gate doesn't run, has suppliers name 36,000 addresses, and sends their forms to a real relay. Nothing checks that an answer is true.

## Stet's parts
The page uses the look, data_table, zoomable, dialog, menus, toasts, tooltips, combobox, relative_time and icons. It leaves these:
- tree_view, since a chain isn't a tree. It would draw the shared mill once under each factory, and so hide that it's shared.
- panes, since the findings are a narrow column that has to drop below the diagram on a phone.
- data_table for a group of lookalikes, which is a plain list with one button for each member.
- relative_time for a mail's first minute, when it would only say "now".
- Combobox for a town, which has just its list and keys under a plain field. A whole one in each of 360 rows slowed every key.
- MultiSelect for a material's sources, since each has a name and an address, and offering known suppliers would give them away.

## Putting it online
Stet's pages are experimental.

For a hosting service, run `stet release --verify --target x86_64-linux-gnu` and then `stet deploy docker`, which adds a Dockerfile and out/backup. Ship everything in out/, and give it these settings. `stet doc DEPLOY BACKUPS` has the rest.
- HOST=0.0.0.0 serves other machines, and PORT is 8080 by default. HOSTS lists the names that people call it by, separated by commas, such as notes.example.com or a router's nas.lan or nas.fritz.box. The server refuses any other, apart from an address or a local name such as localhost.
- STET_BEHIND_PROXY=https says that a proxy in front of it handles TLS. With no proxy, as on a local network, set it to `none`. Passwords and cookies then travel unencrypted.
- DATA is the folder that it saves in, which has to be on a disk that lasts. After the first start, set DATA_THERE=1, so that it won't start empty if that disk is missing. Back it up with `out/backup --from FOLDER --to NEW_FOLDER`, and never with cp.
- ADMIN_EMAIL and ADMIN_PASSWORD add an admin. Use an address that's yours, since its mail can reset the password. If no admin can sign in, a new address adds another.
- SMTP is the mail relay's HOST:PORT, and SMTP_LOGIN is user:password@HOST if it needs a login. MAIL_FROM is the sender's address, and SITE_URL is where a mail's links lead.
