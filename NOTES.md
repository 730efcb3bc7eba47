# Notes

No question about the spec is open. README.md has the limits, and numbers the known faults.

## Rules that always hold
One server is for one brand.

| Who | May see | May do |
|-|-|-|
| A visitor | The sign-in screen | Create an account, with a code that's mailed to their address |
| A supplier, which includes a factory | The brand's name, and the one form that was sent to their address | Answer that form, and change their answer |
| A sourcing manager | The whole chain, and the list of accounts | Name the brand, add and remove factories, send reminders and held forms, enter an answer for a supplier, merge and separate duplicates, change a contact, set or clear a business's place, and invite or disable suppliers' accounts |
| An admin | The same | The same, and invite colleagues, give out roles, and demote or disable another admin |

1. A supplier sees only its own form. It isn't told who named it, what anyone else answered, or whether a source that it names was already known or is held. It learns of no place but those in its own answer. The one exception is the refusal of a loop, below.
2. Only a business's own contact, or the brand, can change its answer, and the answer says who did.
3. Only the brand decides which businesses are its factories, who answers for each, and which are duplicates. Only it can set a place over what the answers say.
4. An answer either lists materials, each with at least one source, or declares the business to be the origin.
5. Every source that's named gets the same form, unless that's held, and there's one form for each address, in any mix of capitals.
6. The chain never has a loop. An answer, a merge or an undo that would make one is refused, and nothing of it is saved.
7. However many close, a business stops just when it closes, or when every listed source of one of its materials has stopped. Closing more never saves anyone.
8. Unanswered suppliers are ranked by how many factories lie downstream of them. A factory counts once, however many routes lead to it, and whether or not it has an alternative.
9. No supplier gets a form mailed from outside the chain, or past the day's 500 addresses, unless the brand sends it.
10. A change of contact, or going back to an earlier one, loses no answer, changes no risk and moves no business to another place.
11. Offering or picking a country or a town never saves or sends anything. Enter in a country's field picks the best match, and never sends the form. In a town's field it picks only an offer that the person has moved to, and otherwise sends the form with the town as it's typed, which can be any town.
12. Nobody gains a role by an open invitation from someone who has since stopped being an admin. When an admin is demoted or disabled, theirs end at once and for good, as if withdrawn. An invitation belongs to whoever sent it last, and changing the invited person's role doesn't make it yours. One with no recorded sender, from an earlier release, works until any admin is next demoted or disabled, and someone who has only been invited as an admin doesn't count as one.
13. A merge hides no suggestion, since every name and address that counted for either business still does. That includes a name in an answer that the merge closed, or from a supplier that left the chain with that answer.

## Other rules
### Answers
- A form has up to 30 materials, with up to 12 sources each. It can't list a material twice, or one address twice for a material.
- A factory may declare itself the origin too. An answer can be changed, but not withdrawn.
- A loop's refusal tells a supplier that one of the sources it named depends on it, and not which one, or whether the brand has merged the two. A guess that makes no loop is saved as its answer, and counts like any other address that it names. The brand is told which source it is, when it enters an answer.
- An answer that hasn't been sent stays on the device through a reload, and can still be read if its form has closed. It's erased at a sign-out.
- A supplier that no factory's chain leads to any more leaves the brand's screens. It isn't told, its form stays open, and its answer comes back if it's named again.

### Names
- A business goes by the name in its own answer. Until then it goes by the brand's name for a factory, even one that was merged into it, or by a customer's for a supplier. "Also listed as" shows the name that a duplicate went by when it was merged, or its first name if an earlier release merged it before it answered.
- A form suggests a name only for a business that the brand added as a factory. That goes for the brand's copy of it too.
- A name that nobody could see, such as one of only spaces or zero-width characters, is refused, whether it's for the brand, a business, a material or a person.
- Two materials are the same if their names differ only in case, in zero-width characters, or in which blanks part their words. Wherever names are compared, I, İ, ı and i are one letter, and other accents count.
- If an earlier release saved an unseen name, or a material twice, that stays until it's next edited.
- The brand's screens leave out any character in a name that would change the direction of the text after it. Known fault 1 breaks this.

### Mail
- No factory can be added until the brand has given its name, which heads each mail. A mail has nothing else that anyone typed, but for the address that it's sent to.
- A held address stays held whoever names it later, even the brand in an answer, and whatever is merged with it. Its contact sees what a stranger does. Adding a factory there sends its form, unless it has been merged into another, and so does making it a contact. The map says how many in the chain are held, and each can be sent from there or from its own screen, even if the brand has answered for it. It counts as asked from when it's sent.
- An address that isn't held is mailed when it's first named, and after that only by a reminder or on being made a contact. A business that hasn't answered can be reminded once in 24 hours, and a reminder that didn't go counts. A change of contact is mailed at once. If mail is waiting, the people who caused it take turns.
- An unanswered business is marked "Mail didn't go" when the latest mail to its contact is refused, or has failed for three days. Sending another clears that, unless it fails too. A refusal that may be for a sending limit is tried again meanwhile, and the mark goes if it's taken. A mail that bounces after the relay took it isn't known of, and nor is one that an earlier release gave up on.

### Rankings
- A supplier that hasn't answered keeps running, unless it closes. So the figures are the least that would stop, and more answers can raise them.
- A factory that supplies another doesn't count itself. The factories that it would stop, and those downstream of it, are the others.
- A business that supplies no other is in tier 1, and a source is one tier beyond its farthest customer.
- Those that tie share a rank. Among risks the nearer is listed first, and places go alphabetically. Factories that haven't answered, and supply no other, are listed apart.

### Duplicates and contacts
- The names that count towards suggestions are the one that a business goes by, what its customers call it, and those that rule 13 keeps. Once a factory has another address, the brand's name for it counts too, even if it has answered.
- Up to five that share a name or a domain are suggested in pairs, and six or more as one group, with the groups first. The same members are suggested once.
- Saying that a pair or a group are different hides any suggestion that has only those, or the businesses that they've since been merged into. So a group comes back only when another joins it.
- Any two can be merged, from either one's screen. A merge keeps one contact and one answer, and closes the other's form. It never opens a form to anyone. If only one of the two has answered, that one is kept. If either is a factory, the merged business is.
- Separating a duplicate undoes its merge, and the addresses that counted as it before then go back to it. A factory is then the one at the address that the brand gave for it. The brand is asked first, since a business may leave the map.
- A separation can be undone from either business's screen, even if one has left the map. It's offered until the two count as one again, but not while the separated one is merged into a third. If only the separated one has answered, the undo keeps its contact, as any merge does. One that an earlier release made wasn't recorded. To put that right, add the missing business's address as a factory, merge the two, and remove it from the factories.
- A new contact takes over the form with any answer on it, and the old address still counts as that business in others' answers. It can be a new address, or one that counts as that business and has no answer of its own. If the brand added that address as a factory, its name for it comes too. Any other address is refused, with advice to merge, or to undo a separation, only if that would work.

### Places
- A place is a listed country, with an optional town of up to 60 characters. A form can give one for its business and for each source. A town without a country is refused, and one that nobody could see is a blank.
- Two towns are the same if they're in one country and their names match as materials' do. The map and Places use the commonest spelling that isn't all capitals or all small letters, if there is one, though known fault 2 breaks this. A business that's placed by its customers has its spelling chosen from theirs in the same way.
- What customers say of any of a business's addresses counts towards its place, and its screen shows who said what. Their blanks are ignored, so "India" from one and "Erode, India" from another put it in Erode. If their countries differ it has no place, and if only their towns do, it has just the country. One customer that names it twice can differ from itself.
- The brand's setting counts whole, even with no town. It isn't an answer, and mails nobody. After a merge, only the kept business's setting and answer count, and separating gives each its own back. If a business takes a duplicate's address as its contact, the duplicate's setting counts for neither. It stays with that address, and counts again if the contact is changed again and that address is separated.
- In an old location, what comes before the country is its town. One that gives no place is shown until that answer gives one.
- A place closes every business in it, factories included, and one with only a country closes with that country. A factory that closes isn't also counted as stopping.
- Places lists the businesses that lack a country or a town, with the most factories downstream first. A business's screen lists the places that would stop it, apart from its own town and country.

### Offers
- A town's field offers the towns that are typed elsewhere on the open form with a country, saved or not, each in its first spelling there. Only the brand is also offered those on Places, in the spelling that they have there. If it picks and saves one on a supplier's form, that becomes part of the answer, as if it had typed it.
- From the first letter, it offers up to eight in the chosen country whose names contain what's typed, ignoring case, accents and extra blanks. Those that begin with it come first, and otherwise they go alphabetically, by town and then country. With no country chosen, it offers from every country, and shows which. Picking one fills in the town and its country.
- Typing Turkey, Viet Nam, UK, USA or UAE, in any case, offers first the country that's meant. That goes for the map's Close field too, if the chain has that country.

### The map
- It opens on the worst single closure, unless its link has one. Any of the chain's businesses, towns and countries can be added and taken off, down to none. Pressing a business closes just that one.
- A link always uses the current answers. In it, a merged business stands for the kept one, and a town for the one that its name now matches. A business that has left the chain, or a place with no business left in it, is ignored, with a notice. So is a view of a factory that has been removed, though known fault 4 breaks this. If all of its closure has left, it shows the worst single closure, and the notice says so.
- If the chain has over 30 businesses and something is closed, it opens on only those that close, stop or fall back on another source, unless its link chooses a view. With nothing closed, that view and the one of what would stop both draw the whole chain.
- In the view of those that close, stop or fall back, if one business is closed, each tier starts at the top, so that business is in sight with the headline.
