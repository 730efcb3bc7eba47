# Notes

## Open questions
The brief is silent on these. Each says what the app does today.

- **When are two names the same business?** When they have the same email address. So one mill that's named under two addresses looks like two, until the brand merges them, and two mills that share an agent's address look like one.
- **Does a supplier that hasn't answered ever stop?** Only if it's the one that closes, since nothing is known of what it needs. So the figures are the least that would stop, and more answers can raise them.
- **May a refusal give anything away?** Refusing a loop has to tell a supplier that the source it named depends on it. It's told that much, and not through whom. A supplier could use that to test a guess at who its customers' customers are.
- **Does a factory that supplies another count itself?** No. The factories that it would stop, and those downstream of it, are the others.

## Rules that always hold
One server is for one brand.

| Who | May see | May do |
|-|-|-|
| A visitor | The sign-in screen | Create an account, with a code that's mailed to their address |
| A supplier, which includes a factory | The brand's name, and the one form that was sent to their address | Answer that form, and change their answer |
| A sourcing manager | The whole chain, and the list of accounts | Name the brand, add and remove factories, send reminders, enter an answer for a supplier, merge duplicates, change a contact, and disable suppliers' accounts |
| An admin | The same | The same, and give out roles |

1. A supplier sees only its own form. It isn't told who named it, what anyone else answered, or whether a source that it names was already known.
2. Only a business's own contact, or the brand, can change its answer, and the answer says who did.
3. Only the brand decides which businesses are its factories, who answers for each, and which are duplicates.
4. An answer either lists materials, each with at least one source, or declares the business to be the origin.
5. Every source that's named gets the same form, and there's one form for each address.
6. The chain never has a loop. An answer or a merge that would make one is refused, and nothing of it is saved.
7. A business stops only when it closes, or when every listed source of one of its materials has stopped.
8. Unanswered suppliers are ranked by how many factories lie downstream of them. A factory counts once, however many routes lead to it, and whether or not it has an alternative.

## Other rules
