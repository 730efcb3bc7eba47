# Notes

## Open questions
Each says what the app does today.

- **Should a held address be sent its form when the brand names it in an answer?** It isn't, since editing a supplier's answer would then send all that it had listed. It shows as "Not sent yet".
- **Whose contact should an undone separation keep, if only the separated business has answered since?** That one's, as in any merge, so that its answer still counts. The brand can then change the contact back.
- **May a reminder that didn't go be sent again within 24 hours?** No. It counts as that day's reminder. A change of contact is mailed at once.

## Rules that always hold
One server is for one brand.

| Who | May see | May do |
|-|-|-|
| A visitor | The sign-in screen | Create an account, with a code that's mailed to their address |
| A supplier, which includes a factory | The brand's name, and the one form that was sent to their address | Answer that form, and change their answer |
| A sourcing manager | The whole chain, and the list of accounts | Name the brand, add and remove factories, send reminders and held forms, enter an answer for a supplier, merge and separate duplicates, change a contact, and invite or disable suppliers' accounts |
| An admin | The same | The same, and invite colleagues and give out roles |

1. A supplier sees only its own form. It isn't told who named it, what anyone else answered, or whether a source that it names was already known or is held. The one exception is the refusal of a loop, below.
2. Only a business's own contact, or the brand, can change its answer, and the answer says who did.
3. Only the brand decides which businesses are its factories, who answers for each, and which are duplicates.
4. An answer either lists materials, each with at least one source, or declares the business to be the origin.
5. Every source that's named gets the same form, unless that's held, and there's one form for each address, in any mix of capitals.
6. The chain never has a loop. An answer, a merge or an undo that would make one is refused, and nothing of it is saved.
7. A business stops only when it closes, or when every listed source of one of its materials has stopped.
8. Unanswered suppliers are ranked by how many factories lie downstream of them. A factory counts once, however many routes lead to it, and whether or not it has an alternative.
9. No supplier gets a form mailed from outside the chain, or past the day's 500 addresses, unless the brand sends it. README.md gives those limits.
10. A change of contact, or going back to an earlier one, loses no answer and changes no risk.

## Other rules
- One address is one business. So a mill that's named under two addresses looks like two, until the brand merges them, and two mills that share an agent's address look like one.
- A supplier that hasn't answered keeps running, unless it's the one that closes. So the figures are the least that would stop, and more answers can raise them.
- A factory that supplies another doesn't count itself. The factories that it would stop, and those downstream of it, are the others.
- A loop's refusal tells a supplier that one of the sources it named depends on it, and not which one, or whether the brand has merged the two. So it can test a guess at who lies downstream of it, including who named it. But a wrong guess is saved as its answer, and counts like any other address that it names. The brand is told which source it is, when it enters an answer.
- No factory can be added until the brand has given its name, which heads each mail. A mail has nothing else that anyone typed, but for the address that it's sent to.
- A held address stays held whoever names it later, and whatever is merged with it. Its contact sees what a stranger does. Adding a factory there sends its form, unless it has been merged into another, and so does making it a contact. If the brand answers for it, it's still held, and can be sent from its own screen or the map. It counts as asked from when it's sent.
- An address that isn't held is mailed when it's first named, and after that only by a reminder or on being made a contact. A business that hasn't answered can be reminded once in 24 hours. If mail is waiting, the people who caused it take turns.
- An unanswered business is marked "Mail didn't go" when the latest mail to its contact is refused, or has failed for three days. Sending another clears that, unless it fails too. A refusal that may be for a sending limit is tried again meanwhile, and the mark goes if it's taken. A mail that bounces after the relay took it isn't known of, and nor is one that an earlier release gave up on.
- A form has up to 30 materials, with up to 12 sources each. It can't list a material twice, or one address twice for a material. Over its life it can name 400 different addresses. That binds the brand and a new contact too, and can't be lifted.
- A name that nobody could see, such as one of only spaces or zero-width characters, is refused, whether it's for the brand, a business, a material or a person. One that an earlier release saved stays until it's next edited. Two materials are the same if their names differ only in case, in zero-width characters, or in which blanks part their words.
- The brand's screens leave out any character in a name that would change the direction of the text after it.
- A factory may declare itself the origin too. An answer can be changed, but not withdrawn.
- A business goes by the name in its own answer. Until then it goes by the brand's name for a factory, even one that was merged into it, or by a customer's for a supplier.
- A form suggests a name only for a business that the brand added as a factory, since any other's came from a customer's answer. That goes for the brand's copy of it too.
- A supplier that no factory's chain leads to any more leaves the brand's screens. It isn't told, its form stays open, and its answer comes back if it's named again.
- A business that supplies no other is in tier 1, and a source is one tier beyond its farthest customer.
- Businesses that tie share a rank. Among risks the nearer is listed first, and among the unanswered, the one that was asked earlier. Factories that haven't answered, and supply no other, are listed apart.
- A merge keeps one contact and one answer, and closes the other's form. It never opens a form to anyone. If only one of the two has answered, that one is kept. If either is a factory, the merged business is. It can be undone, unless that would make a loop, and the addresses that counted as the duplicate before then go back to it. A factory is then the one at the address that the brand gave for it. The brand is asked first, since a business may leave the map.
- A separation can be undone from either business's screen, even if one has left the map, unless that would make a loop. It's offered until the two count as one again, but not while the separated one is merged into a third. One that an earlier release made wasn't recorded. To put that right, add the missing business's address as a factory, merge the two, and remove it from the factories.
- Two businesses are suggested as duplicates if their names differ only in case, punctuation or legal form, or if their addresses share a domain that isn't a mail provider's. That includes the names and addresses that have been merged into them. The mail providers are a fixed list of common ones.
- Up to five that share a name or a domain are suggested in pairs, and six or more as one group, with the groups first. The same members are suggested once. Saying that a group's members are all different hides any suggestion that has only those, or businesses that they've since been merged into. So it lasts until another joins them.
- A new contact takes over the form with any answer on it, and the old address still counts as that business in others' answers. It can be a new address, or one that counts as that business and has no answer of its own, and either is mailed. If the brand added that address as a factory, its name for it comes too. Any other address is refused, with advice to merge, or to undo a separation, only if that would work.
- An answer that hasn't been sent stays on the device through a reload, and can still be read if its form has closed. It's erased at a sign-out.
