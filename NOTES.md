# Notes

## Open questions about the spec
None.

## Rules that must always hold
1. Each port is connected once or listed as open, and never both.
2. Connected ports have compatible types.
3. A label that I wrote is honored. Ports with the same label are connected, and a labeled port is never connected to anything else.
4. Neighbors are joined by the ports that the labels left over, and nothing else is connected.
5. Every stage that I wrote is in the plan once, after all the stages that feed it. If my order is already runnable, it's kept.
6. A label produced twice, or a loop among stages, is refused with the places involved. A chain is never refused for a mistake that it doesn't have.
7. A stage gets the option values that I wrote, or else their defaults, unless its labels raise a count. It never gets a value that its catalog entry rules out.
8. A chain string never makes more than `max_ports` ports, whatever counts the catalog allows.
9. A stage has the ports of its catalog entry, with their names and types.
10. On a declared side, every open port is attached to exactly one entry of a compatible type, and a labeled one to the entry that it names.
11. Every required entry is used, and no output or single-use input is used twice.
12. Declaring never changes a plan's stages, order or connections, and never gets a chain refused for a mistake that it doesn't have.
13. A count that I wrote is never changed.
14. If each of a stage's labels has a port with the written and default counts, nothing is raised. So a chain that needs no raising keeps its plan.
15. Any text that the package quotes for me is read back as exactly that one value.
16. A chain that an earlier version accepted is either refused, or has the same stages, values and connections.
17. An unlabeled output of a stage that feeds another never takes an entry from an unlabeled output of a stage that feeds none.
18. Printing a refusal never controls my terminal. The labels, values and message that I read keep what was written.
19. Every place in a refusal gets a caret.

## Other rules
- A port whose label has no partner isn't one of "the remaining ones". In `blur[out],blur`, the first output stays open under the name `out`, and the second stage's input is open too.
- The remaining ports are paired by position, and a pair whose types don't fit is refused. No port of a better type is searched for, since a change to the catalog could then rewire a chain silently.
- Two inputs may have the same label only if no stage produces it. Both are then listed as open, and the caller feeds both.
- Two types are compatible when they have the same name, or the catalog allows the output's type to feed the input's.
- A chain with more than `max_ports` ports in all is refused. That's 1,000,000 unless the caller says otherwise. Declared entries don't count toward it.
- There's no limit on stages or their settings, so the caller has to limit the text's length.
- An option with no default may accept nothing, as `:integer(5, 1)` and `:choice([])` do. Every use of its stage is then refused.
- A label may hold invisible or control characters, since only ASCII's spaces are ruled out. A stray one is a typo like any other: it's refused on a declared side, and leaves the port open on an undeclared one.
- An empty chain string, an empty chain and a comma at the end are refused. One semicolon at the end is allowed.
- A comma that has no ports to join isn't a mistake, as in `split[a][b],[b][a]mix`.
- These are refused: an option that's given twice, a positional value after a named one, and more labels than a stage has ports once its counts are raised.
- Names, labels and choices are compared byte for byte, so `[a]` and `[A]` differ.
- Only one mistake is reported. The syntax is checked first, then each stage in turn, then labels, types and loops, and last the declared entries.
- A chain with too many ports is refused at the name of the first stage that goes over the limit.
- A label that's produced twice is refused at all the outputs that have it, and one that would feed two inputs at all those inputs. A loop is refused at its stages' names, as the data flows, from the one that's written first. If there are several loops, one is reported.
- A printed `BadStage` or `BadEntry` shows control characters as spaces, as a refusal does. Its `name` keeps them.
- `Catalog.allow` works in one direction, and two allowed steps don't add up to a third.

### Values
- A quote, a line break or a backslash that README.md rules out is a syntax mistake, placed at the first such character alone. For a closing quote or a backslash, that's the quote or the backslash, and not what follows it. The message says what to write instead.
- A backslash may escape any ASCII space: a space, tab, line feed, carriage return or form feed. It escapes one character, so a carriage return and a line feed need one each.
- A backslash that ends the text is refused at the text's end, and a quote that's never closed from there to the end.

### Explanations
- `explain` shows a control character other than a line feed, or anything that would take no room, as a space, so that every place gets a caret. It counts a joined emoji as two columns, and a tab as one.
- Only a line feed ends a line. A carriage return before it is the line's last character, and is shown as a space.
- A row is never cut inside a character as a person sees it, such as a letter with its accents. One that's wider than 76 columns has a row to itself.
- A place that's on a line feed or runs over one, or is at the text's end, gets a caret just past that line's last character, even if the row is full. A text that ends with a line feed has an empty last line.
- The message is never cut or shortened.

### Counts that labels set
- If a side of a stage has more labels than ports, and just one unwritten option counts ports on that side, that option is raised from its default to the smallest number that gives each of those labels a port. It's one option however many of the catalog's ports it counts.
- Labels raise a count only as far as its option allows, and the first label that still has no port is refused. If `mix` takes 1 to 16 inputs, that's the 17th label.
- The option reads as the raised number, and has no place. All the ports that it counts follow it, on both sides, and count toward `max_ports`.
- If both sides raise the same option, the larger number stands.
- Only labels raise a count, and not a neighbor across a comma or a declared entry. Fewer labels never lower it.
- A side whose ports are counted by several unwritten options raises none. Its labels may still use ports that the other side's labels added.
- An option with no default has to be written, whatever the labels say.

### Declared inputs and outputs
- The caller may declare an ordered list of inputs, of outputs, or both. A side with no list isn't attached, and an empty list allows no open port on its side.
- An entry is required unless it's marked optional. An input may be marked single-use. An output always is, so marking one changes nothing.
- An entry's name that no label could spell, or that appears twice, even across the lists, is the caller's mistake. It's reported by name before any chain string is read. If there are several, it's the first, inputs before outputs.
- A labeled open port goes to the entry of its name. Then each unlabeled one, in written order, takes the first free entry of exactly its type. Then each that's left takes the first free entry that's compatible, in the direction that the data flows. An entry is free if no label names it and no port has taken it.
- The unlabeled outputs of stages that feed no other stage take both of those steps first, and then the other unlabeled outputs take them. A stage feeds another if any of its outputs is connected, by a label or a comma. Inputs all choose together.
- An unlabeled port doesn't prefer a required entry to an optional one, since the caller chooses their order. With the inputs `logo` (optional) and `in` (required), in that order, `blur` takes `logo` and is refused for leaving `in` unused.
- An attached port is still listed as open. An entry's ports are listed in written order, and the unused entries of each side in declared order.
- The first of these that applies is reported:
  1. A stage's output has a declared input's name, or a stage's input has a declared output's. That port needn't be open, and its own side needn't be declared.
  2. A labeled port's type isn't compatible with its entry's.
  3. Several labels name one single-use input.
  4. An open port on a declared side has no entry.
  5. A required entry has no port.
- For 1 to 4, the places are those of all the ports with that mistake, in text order, inputs first on a tie, each place once. The message names the first one's label, or else its stage. For 2 it gives both types, and for 4 the first ten names that are declared on its side.
- For 5, the place is the empty one at the text's end, and the message names the first such entry, inputs before outputs.
