# Notes

## Open questions about the spec
None.

## Rules that must always hold
1. Each port is connected once or listed as open, and never both. Connected ports have compatible types.
2. Ports with the same label are connected, and a labeled port is never connected to anything else. Neighbors are joined by their unlabeled ports, and nothing else is connected.
3. Every stage that I wrote is in the plan once, after all the stages that feed it. If my order is already runnable, it's kept.
4. A stage gets the option values that I wrote, or else their defaults. Only a count that I didn't write is ever raised, and only if a label would otherwise have no port. A stage never gets a value that its catalog entry rules out.
5. A stage has the ports of its catalog entry, with their names and types.
6. A chain string never makes more than `max_ports` ports, whatever counts the catalog allows.
7. On a declared side, every open port is attached to exactly one entry of a compatible type, and a labeled one to the entry that it names. Every required entry is used, and no output or single-use input is used twice.
8. An unlabeled leftover never takes an entry from an unlabeled final output. An output is final if its stage feeds no other, and is otherwise a leftover.
9. Declaring never changes a plan's stages, order or connections.
10. A label produced twice, or a loop among stages, is refused with the places involved, and every place in a refusal gets a caret. Whatever I declare, a chain is never refused for a mistake that it doesn't have.
11. Printing a refusal never controls my terminal. The labels, values and message that I read keep what was written.
12. Any text that the package quotes for me is read back as exactly that one value.

## Other rules

### Catalogs and declarations
- An option with no default may accept nothing, as `:integer(5, 1)` and `:choice([])` do. Every use of its stage is then refused.
- `Catalog.allow` works in one direction, and two allowed steps don't add up to a third.
- Marking an output as single-use changes nothing.
- If several entries have bad names, the first is reported, inputs before outputs.
- A printed `BadStage` or `BadEntry` shows control characters as spaces, as a refusal does. Its `name` keeps them.

### Chains
- An empty chain string, an empty chain and a comma at the end are refused. One semicolon at the end is allowed.
- Names, labels and choices are compared byte for byte, so `[a]` and `[A]` differ.
- A stray invisible or control character in a label is a typo like any other. It's refused on a declared side, and leaves the port open on an undeclared one.
- An option that's given twice is refused.
- A comma that has no ports to join isn't a mistake, as in `split[a][b],[b][a]mix`.
- If a comma pairs two ports whose types don't fit, the chain is refused. No port of a better type is searched for, since a change to the catalog could then rewire a chain silently.
- Two inputs may have the same label only if no stage produces it. Both are then listed as open, and the caller feeds both.
- An option that counts several of a side's ports is still just one count, so labels can raise it.
- A side that has several unwritten counts raises none, but its labels may still use ports that the other side's labels added.
- A stage's outputs are leftovers if any of them is connected, by a label or a comma. Inputs all choose their entries in one round.

### Values
- A quote, a line break or a backslash that README.md rules out is a syntax mistake, placed at the first such character alone. For a closing quote or a backslash, that's the quote or the backslash, and not what follows it. The message says what to write instead.
- A backslash may escape any ASCII space: a space, tab, line feed, carriage return or form feed. It escapes one character, so a carriage return and a line feed need one each.
- A backslash that ends the text is refused at the text's end, and a quote that's never closed from there to the end.

### Refusals
- Only one mistake is reported. The syntax is checked first, then each stage in turn, then labels, types and loops, and last the declared entries.
- A chain with too many ports is refused at the name of the first stage that goes over the limit.
- A loop is refused at its stages' names, from the one that's written first. If there are several loops, one is reported.
- A label that names an entry of the other side is refused even if its own side isn't declared.
- If ports don't fit the entries, the message names the first one's label, or else its stage, and an input comes first on a tie. For `incompatible_entry` it gives both types, and for `unattached_port` the first ten names that are declared on that side.
- For `unused_entry`, the place is empty, and the message names the first such entry, inputs before outputs.

### Explanations
- `explain` shows anything that would take no room as a space, so that every place gets a caret. It counts a joined emoji as two columns, and a tab as one.
- Only a line feed ends a line. A carriage return before it is the line's last character, and is shown as a space.
- A row is never cut inside a character as a person sees it, such as a letter with its accents. One that's wider than 76 columns has a row to itself.
- A place that's on a line feed or runs over one, or is at the text's end, gets a caret just past that line's last character, even if the row is full. A text that ends with a line feed has an empty last line.
- The message is never cut or shortened.
