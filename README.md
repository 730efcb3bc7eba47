# The Mill Behind Them All

This web app shows a clothing brand when its separate factories all depend on the same distant mill.

A sourcing manager adds the brand's factories, and each is mailed a form that asks who supplies its fabric. Every source that's named gets the same form, and sees nothing else. The app joins the answers into a map of the whole chain, and works out which factories would stop if any business, town or country closed.

## Try it
You need Stet, and Node 22.15 or later. Start the server from this folder:

    ADMIN_EMAIL=you@example.com ADMIN_PASSWORD=a-long-password stet run

Until you set up mail, the server prints each mail in its terminal, so you can play a supplier too.

1. Open http://127.0.0.1:8080, and sign in with that address and password.
2. Type `Heron` as the brand's name, and press **Save name**.
3. Press **Add a factory**, enter `North Knits` and `ann@example.com`, and press **Send the form**. Add `South Denim` at `bo@example.net` in the same way.
4. Now be Ann. In a private window, open the link in her mail, which is http://127.0.0.1:8080/form?new=true. Enter `ann@example.com`, a name and a long password, and press **Join**. Enter the code that the server prints, and press **Join** again.
5. On her form, choose **We buy them in**. Enter the material `Jersey`, from `Indus Mill` at `sales@example.org`, and press **Send answer**.
6. Say that Bo answers by phone. In the first window, open **Businesses**, then **South Denim**, and press **Enter its answer**. Fill it in as Ann did, with `Denim` from `Indus Mill` at `sales@example.org`, and send it.
7. Open **Map**. Its headline now reads:

> If Indus Mill closed, every one of your 2 factories would stop.

On the map, you can close any businesses and places, and see what stops. **Risks** ranks the suppliers that could stop a factory alone, **Places** ranks towns and countries, and **To chase** ranks those who haven't answered. On a business's own screen, you can remind it, set its place, change its contact, or merge it with a duplicate. Invite your colleagues from **People**.

## What's proved, and what's only tested
`stet prove --thorough` checks the proofs, and `stet test --thorough --scripts` runs the tests. The proofs cover what's worked out, and not how it's shown or typed in, or how long it takes. They trust Stet's store, and cover only calls that return. The rules on who may change what don't cover rows that another release saved. Nothing checks that an answer is true.

### Proved
- **The brand's chain is what the answers say.** It has every factory and all that they draw on, once each, and nothing else. Each business has just its saved sources and places, counting merges, and is unanswered just when it has no answer. Its name, address, dates and marks on mail are only tested.
- **A business stops just when it closes, or when every source of one of its materials stops.** Closing more never saves anyone, and nothing stops that isn't downstream. Which businesses a link or a choice on the map closes is only tested.
- **Risks and To chase list just the right businesses,** once each and with the right factories, and put those with the most first. To chase breaks a tie by who was asked earlier. Tiers, shared ranks and the order of other ties are only tested.
- **A business's place is what the brand set,** or else what its own answer says, or else as much as its customers in the chain agree on. Reading an old location is only tested, and so is which spellings are one town and which is shown.
- **Every town and country that has a business is ranked once,** by the factories that would close or stop. "Only together" marks just the factories that no single business there would stop. The places that would stop a business are proved too, and so is the list of those that lack a place. Ties, and splitting the ranking into towns and countries, are only tested.
- **The towns that are offered are the first eight known ones that match,** once each and in order. Gathering the known towns, and ignoring case and accents, are only tested.
- **Only a business's contact or the brand changes its answer,** and the answer records who did. Only the brand changes its name, its factories, its merges, an existing contact or its setting of a place. Signing in and giving out roles are only tested.
- **A change of contact loses no answer.** The factories and each business's setting stay the same, and every address still counts as the same business. This assumes that addresses are in lower case, and that every factory is listed. Which addresses are accepted is only tested, and so is that the same risks and places follow.
- **A supplier's form shows nothing from the rest of the chain.** It depends only on the brand's name, the business's own address and answer, who gave that answer, whether the form is open, and whether it's a factory and under what name. That this name is the brand's is only tested, and so is which towns a supplier is offered.
- **Answering tells a supplier nothing but whether its answer would make a loop.** That a valid answer is accepted is only tested. So is that no other call gives anything away, though the compiler checks which functions can read answers.

### Checked on every change
The server refuses any change that would break one of these rules.
- **The chain never has a loop.** The check is proved to find a loop just when there is one. When the brand's own answer makes one, choosing the source to blame is proved, and showing it is only tested.
- **Every source that's named has a form,** which may be held, and an address has only one. That its mail goes is only tested.
- **A supplier can't have a form mailed from outside the chain, or past the day's 500.** Who is in the chain is proved, and so is which new addresses fit in what's left. Adding up the day, finding the new addresses and recording each mail are only tested.
- **No open invitation outlasts the admin who is recorded as sending it.** Saving that record, and refusing an ended link, are only tested.
- **The address that opens a person's form is the one that they sign in with,** and never changes.
- **Every new name can be seen.** Which characters can be seen is only tested.

### Only tested
Everything else is only tested, including every screen, the suggested duplicates, and what a merge, an undo or any other action of the brand's does to the saved rows. src/model.tests compares generated runs of those actions with a plain model. test/large_chain.py puts 1,000 businesses through the built server. slow/flood.py, which you run by hand, sends 36,000 forms to a real mail relay.

## Known faults
1. **A supplier can turn one of the brand's sentences back to front.** If a source's name has U+202E in it, the refusal of a loop that the brand is shown reads backwards from there. People keeps that character in a person's name too.
2. **A box on the map spells its town as it was typed for that business,** so it can say "TIRUPUR" where Places says "Tirupur". No figure is wrong.
3. **Searching Places for a factory finds no town or country,** even one whose row says that it would stop.
4. **A link can leave the map narrowed, with no notice and a blank menu.** That happens if its factory has been removed but still supplies another. The question before that removal also wrongly says that it leaves the map.

## Limits
### What can hide a risk
- **Two spellings make two towns.** Case and spacing don't matter, and I, İ, ı and i are one letter, but Uşak and Usak are two towns. If one customer puts a mill in Tirupur and another in Tiruppur, it's in neither. Look for such pairs on Places, and for businesses that lack a town, and set their places.
- **A business with no town never closes with a town,** so a place's figures are the least that it would lose. A mill that answers with just "India" leaves the town that its customers gave.
- **A merge can drop the brand's setting of a place, with no warning,** since only the kept business's counts.
- **An earlier release's location gives a place only if it's a listed country's name, in any case, or ends in a comma and one.** So "near Tirupur" and "Izmir, Turkey" give none, since the list has Türkiye, and "Dalton, Georgia" lands in the wrong country. The list has those in ISO 3166-1, and Kosovo.
- **A mill that's named under two addresses looks like two, until you merge them.** They're suggested only if their names differ just in case, spaces, punctuation or legal form, or if they share a domain that isn't a common mail provider's. Another accent, an abbreviation or a slip hides them. So can a factory that answers under a new name, since your name for it then stops counting.
- **The legal forms are a fixed list:** A.Ş., Co, Company, Corp, GmbH, Inc, Limited, LLC, LLP, Ltd, PLC, Private, Pvt, S.A., S.p.A., S.r.l. and the word The. Up to three that end a name can be punctuated in any way, as in S/A. Any other can only have full stops in it.
- **Saying that a group is all different hides later evidence.** Two of its members aren't suggested again, even if they then answer with the very same name.

### What can block a true answer
- **One address is one business.** Two mills behind one agent's address look like one, which can raise a false alarm, and a factory can't list them as alternatives.
- **A form can name only 400 different addresses over its life,** whoever fills it in, and that can't be lifted.
- **The old answer of a business that has left the chain still counts towards loops.** It can have a true answer refused, though none of your screens leads to it.
- **A mistyped new contact goes unnoticed if the business has answered,** since no failed mail is marked then. The form has closed to the old contact.

### What can be abused
Each new address that a supplier names is mailed in the brand's name. Its form is held instead if that supplier is outside the chain, or if naming it takes the chain's suppliers past 500 addresses, between them, in 24 hours. An address counts when a form first names it, in the form's order, even if it's known or held. What the brand enters is never held or counted. A held address gets no mail and has no form to open, until the brand sends it.

- **One supplier can have the day's 500 mailed to addresses of its choosing,** and leave no trace on the map. Honest suppliers' new sources then wait for the brand, as they can on a busy day. It can also get an address held by naming it first, from outside the chain.
- **One supplier can stall the brand's map.** Every open form can add 400 addresses, and held ones are never removed. They slow every answer, and 18,000 of them made the map take 16 seconds to open. With 54,000 it took over two minutes. You can only disable those accounts one by one.
- **The map's button sends every held form in the chain,** whoever named it, so look at To chase first.
- **A supplier can find out who lies downstream of it,** by naming one address after another and seeing which is refused as a loop. By naming its own, it can also notice a hold, and so learn that it has left the chain or that the day's 500 are used up.
- **A role that an admin gives to someone else's invitation outlasts that admin.** An invitation from a release that didn't record its sender can too. So look through People after you remove an admin.
- **Codes to join and links to reset a password aren't counted in the 500.** They don't carry the brand's name.

A link to the map has room for some 500 closed businesses or places, or fewer behind some proxies.

## Putting it online
Stet's pages are experimental.

For a hosting service, run `stet release --verify --target x86_64-linux-gnu` and then `stet deploy docker`, which adds a Dockerfile and out/backup. Ship everything in out/, and give it these settings. `stet doc DEPLOY BACKUPS` has the rest.
- HOST=0.0.0.0 serves other machines, and PORT is 8080 by default. HOSTS lists the names that people call it by, separated by commas, such as chain.example.com. The server refuses any other, apart from an address or a local name such as localhost.
- STET_BEHIND_PROXY=https says that a proxy in front of it handles TLS. With no proxy, as on a local network, set it to `none`. Passwords and cookies then travel unencrypted.
- DATA is the folder that it saves in, which has to be on a disk that lasts. After the first start, set DATA_THERE=1, so that it won't start empty if that disk is missing. Back it up with `out/backup --from FOLDER --to NEW_FOLDER`, and never with cp.
- ADMIN_EMAIL and ADMIN_PASSWORD add an admin. Use an address that's yours, since its mail can reset the password. If no admin can sign in, a new address adds another.
- SMTP is the mail relay's HOST:PORT, and SMTP_LOGIN is user:password@HOST if it needs a login. MAIL_FROM is the sender's address, and SITE_URL is where a mail's links lead.

## Changing it
NOTES.md has the rules, and AGENTS.md says where things are in the code.

The page uses Stet's look, data_table, zoomable, dialog, menus, toasts, tooltips, combobox, relative_time and icons. It leaves these parts:
- tree_view would draw the shared mill once under each factory, and so hide that it's shared.
- panes doesn't suit the findings, which have to drop below the diagram on a phone.
- data_table isn't used for a group of lookalikes, which is a plain list with one button for each member.
- relative_time isn't used in a mail's first minute, when it would only say "now".
- A town's field has just Combobox's list and keys, since a whole one in each of 360 rows slowed every key.
- MultiSelect doesn't suit a material's sources, since each has a name and an address, and offering known suppliers would give them away.
