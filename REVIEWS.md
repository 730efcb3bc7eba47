# Reviews

## 2027-01-09, at 9415507
I ran the built server, and its page in Chromium. Apart from the bugs below, these all behaved:
- offers for accented, Tamil and Chinese towns, the other country names, odd towns in links, and the ticket's case 8 in four sizes of window;
- two people editing one answer or one setting, an undo from a stale screen, and three suppliers closing a ring at once;
- unsent answers across a reload, two businesses and two accounts, and removing and putting away a form's rows;
- a stranger and a supplier on the brand's queries, a manager on an admin's invitation, and odd addresses;
- the largest form, and a chain of 2,721 businesses, where each screen opened in under 3 seconds, and nothing was lost when the server was killed.

I didn't try a real mail relay, or data that an earlier release saved.

### Bugs, worst first
1. **A Turkish town in capitals is another town, which hides a risk.**
   - Input: a factory's only material comes from one mill in "Denizli" or another in "DENİZLİ", both in Türkiye.
   - Right: one town with 2 businesses, which loses that factory, "Only together". README.md says that case doesn't matter, and DENİZLİ is how Denizli is written in capitals. "DENIZLI" does give this answer.
   - Seen: Places has two towns, and each loses 0 factories. If two customers give those two spellings for one mill, it's in no town at all. İzmir and İZMİR are split too, as are Aydın and AYDIN, and each pair is offered as two towns.
2. **Enter after a country's whole name also sends the form, and can take a business out of its town.**
   - Input: mill M is in Tirupur, India, as its customers say, and is the only source of 6 factories. The brand opens "Set its place…", types "India" as the country, and presses Enter to pick it from the open list.
   - Right: India is picked and nothing is saved yet, so the town can be typed. The ticket's case 7 has Enter pick India, and after "Ind" or "turkey" Enter only picks.
   - Seen: the dialog closes with "India" saved as the setting. M has no town, and Tirupur leaves Places. On a supplier's form, "india" and Enter in a source's country sent the unfinished answer, which mails its sources and can't be withdrawn. The last session's note mentions this, but NOTES.md doesn't.
3. **Some names that differ only in punctuation or case aren't suggested as duplicates.**
   - Input: one factory names "Erode Co-operative Spinning Mills" at ecsm@gmail.com, and another names "Erode Cooperative Spinning Mills" at sales@ecsm.in.
   - Right: the two are suggested, as NOTES.md says of names that "differ only in case, punctuation or legal form".
   - Seen: they aren't, so nothing questions the headline, "1 of your 2 factories would stop". Nor are "Vicunha S/A" and "Vicunha S.A.", "Acme S. A." and "Acme SA", "DENİZLİ İPLİK" and "Denizli İplik", "Bossa A.Ş." and "Bossa", or "Ravi Mills LLP" and "Ravi Mills".
4. **A supplier can still turn one of the brand's sentences back to front.**
   - Input: Kay's contact names a source "Loom", followed by U+202E. The brand edits Kay's answer, gives that source the address of Kay's customer, and saves.
   - Right: "That would make a supply loop, since Loom already depends on Kay." NOTES.md says that the brand's screens leave such characters out.
   - Seen: "That would make a supply loop, since Loom .yaK no sdneped ydaerla". People also keeps that character in a person's name.
5. **A box on the map doesn't use the town's shared spelling.**
   - Input: one business is in "Tirupur", and another answers that it's in "TIRUPUR". Open the map with nothing closed.
   - Right: "Tirupur, India" under the second, since NOTES.md says that the map and Places use the commonest spelling that isn't all capitals.
   - Seen: "TIRUPUR, India". No figure is wrong.

### For the owner to decide
README.md or NOTES.md allows each of these. I tried them, and each could hurt someone.
- **An answer can lower a town's risk.** Two customers put their only mill in Tirupur, which loses 2 factories. The mill then answers with just "India", and Tirupur leaves Places. The mill is listed as lacking a town. Should its customers' town count, if it's in that country?
- **Offers don't stop two suppliers from spelling a town differently.** If one says Tirupur of a mill and another says Tiruppur, the mill is in neither, and neither town is on Places to be noticed or offered. This is the open question in NOTES.md.
- **A supplier can find out who lies downstream of it.** Naming its customer was refused as a loop, and naming another factory wasn't.
- **One supplier can use up the day's mail, and leave no trace on the map.** It named 360 addresses, answered for one of them with 360 more, and then declared itself the origin. An honest supplier's next source was held.
- **A form that has named 400 addresses can never name another,** even when the brand fills it in. So that business's real sources can't be recorded.
- **A business that has left the chain can block a true answer.** X once named Y, and is now off the brand's screens. If Y has since begun to buy from X, its answer is refused as a loop, even from the brand, whose screens no longer lead to X's answer.
- **Saying that a group is all different hides later evidence.** Of six that shared a domain, two then answered with the very same name, and weren't suggested.

## 2027-01-09, at 08de0e7
The code is the same as at the review above, so its five bugs are still open. I ran the built server, and its page in Chromium, and looked where that review didn't. Apart from what's listed below, these all behaved:
- mail over SMTP to a relay on this machine, with eleven kinds of refusal and deferral, odd brand names, and the server killed while it sent 60 forms;
- data that the first release (86796ec) saved, with old locations, merges, a changed contact, an invisible name and mail still waiting;
- a journal cut in half, on which the server refuses to start;
- seven kinds of clashing edit to one answer, two first answers at once, and an unsent answer in a second tab;
- Back with a dialog open and after a sign-out, a manager demoted with the map open, and two admins demoting each other at once;
- both downloads with formulas as names, countries typed and not picked, and the width of each screen on a phone.

I didn't try a relay that needs TLS or a login, or a backup.

### Bugs, worst first
1. **Merging one pair of duplicates can hide another, and with it a risk.**
   - Input: three factories each have one source: "BTM" at sales@btm.in, "BTM Exports" at export@btm.in, and "Bharat Textile Mills" at bharat@gmail.com. The first answers as "Bharat Textile Mills", and the second as "BTM Exports". Two pairs are suggested. The brand merges the pair at btm.in, and keeps export@btm.in.
   - Right: the merged mill is still suggested with bharat@gmail.com. NOTES.md says that a business goes by the name in its own answer, and that suggestions include the names that have been merged in.
   - Seen: "No two businesses look alike", and nothing questions the headline, "2 of your 3 factories would stop", though all three depend on that mill. "Also listed as" shows "BTM", and not the name that the brand merged.
2. **Searching Places for a factory finds nothing, though the table lists it.**
   - Input: Tirupur's row has F1, F2 and F3 under "Would stop". Type "F3" in the search above Towns.
   - Right: Tirupur's row stays. Searching Risks for a factory does find the suppliers that would stop it.
   - Seen: "No results", which reads as if no town would stop F3.
3. **A link can leave the map narrowed, with nothing to say so.**
   - Input: factory F1 also supplies factory F2. Keep a link to the view "Only F1 and its suppliers", remove F1 from the factories, and open that link.
   - Right: the map names the view, or ignores it with a notice, as it does for a factory that has left the chain.
   - Seen: it draws 3 of the chain's 10 businesses and no factory, with the view's menu blank and no notice. The question before the removal also said of F1 that "It leaves the map", and it stayed, as a supplier.

### For the owner to decide
The documents allow each of these, or don't say. I tried them, and each could hurt someone.
- **A removed admin can get back in by an invitation.** Bo invited a private address as an admin, and was then demoted and disabled. The link still worked, and gave an admin's account. Should someone's open invitations end with their role?
- **One supplier can stall the brand's map.** A factory named 150 addresses of its own, and answered for each with 360 more, which took 30 seconds. The map of those 54,152 businesses then took over 2 minutes to open. With 18,052, the map took 17 seconds, and Risks, Places and To chase took 9 to 15. README.md says only that held addresses slow every answer a little.
- **A merge can drop the brand's own setting of a place, with no warning.** A mill was set in Tirupur under one address, and had answered with no place under another. The merge had to keep the one that had answered, so the mill had no place, and Tirupur left Places. The dialog warns only of the form and the answer.
- **A mistyped new contact goes unnoticed if the business has answered.** The relay refused the mail, and the business's screen showed no mark. By then the form is closed to the old contact.
- **Two mills behind one agent's address raise a false alarm.** Two factories each named a different mill at that address, and the map said that Mill Y would stop both. There's no merge to undo, and one factory can't list the two as alternatives.
- **A factory's answer can hide its duplicate.** The brand added "Apex Knitwear", and a supplier named "Apex Knitwear" at another address. The two were suggested until the factory answered as "AKL Unit 2". Should the brand's name for it still count, as a customer's does?
- **An old location can land in the wrong country.** "Dalton, Georgia", a mill town in the United States, is ranked under the country of Georgia, and isn't listed as lacking a place.
