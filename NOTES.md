# Notes

## Open questions
- **Who may edit?** SPEC.md has no accounts, so anyone who can reach the port may edit any town.
- **Must letters run in order?** Nothing sorts between 5 and 5A, and nobody may be renumbered. So a
  house between them becomes 5B: the numbers along a street are in order, and the letters may not be.
- **Can a house or a segment be removed?** SPEC.md doesn't say so, and there's no command for it.
- **Can a street on a border have a town on each side?** Here a segment is in one town.

## Rules that must always hold
1. Splitting, joining or reversing never changes my house's number, or moves it along or across the
   street.
2. No two houses share a full address.
3. A new house gets a number that fits between its neighbors. If none does, it gets a letter, and
   nobody is renumbered.
4. My edit lands on the piece of street that I meant, whatever others have done to it since I looked.
5. I hear of every change that touches my rectangle, in order, and of no others.
6. An edit that the server confirmed is never lost, and one that it refused changes nothing.
