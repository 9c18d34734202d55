# Notes

## Open questions about the spec
- **Is a port whose label has no partner one of "the remaining ones"?** We say no. In `blur[out],blur`, the first output stays open under the name `out`, and the second stage's input is open too.
- **Which remaining ports are joined?** We pair them by position, and refuse a pair whose types don't fit. We don't search for a port of a better type, since a change to the catalog could then rewire a chain silently.
- **May two inputs have the same label?** Only if no stage produces it. Both are then listed as open, and the caller feeds both. If a stage produces it, its output would be connected twice, so that's refused.
- **When are two types compatible?** When they have the same name, or the catalog allows the output's type to feed the input's.
- **How many ports may a chain string ask for?** The spec sets no limit, but without one `split=2147483647` uses up the caller's memory. We refuse more than `max_ports` in all, which is 1,000,000 unless the caller says otherwise.
- **Should stages and their options count toward a limit too?** They don't. Memory grows with the number of stages times their options, so the caller has to limit the text's length. The alternative is a second limit, on settings.
- **May a catalog have an option that accepts nothing,** such as `:integer(5, 1)` or `:choice([])`? It may, if the option has no default, and every use of that stage is then refused. The alternative is for `Catalog.add` to refuse it, with a new `Flaw`.
- **May a label have invisible or control characters?** It may, since only ASCII's spaces are ruled out. So a stray zero-width or no-break space in one of two labels leaves both ports open, with no refusal. The alternative is to refuse them.

## Rules that must always hold
1. Each port is connected once or listed as open, and never both.
2. Connected ports have compatible types.
3. A label that I wrote is honored. Ports with the same label are connected, and a labeled port is never connected to anything else.
4. Neighbors are joined by the ports that the labels left over, and nothing else is connected.
5. Every stage that I wrote is in the plan once, after all the stages that feed it. If my order is already runnable, it's kept.
6. A label produced twice, or a loop among stages, is refused with the places involved. A chain is never refused for a mistake that it doesn't have.
7. A stage gets the option values that I wrote, or else their defaults, and never a value that its catalog entry rules out.
8. A chain string never makes more than `max_ports` ports, whatever counts the catalog allows.
9. A stage has the ports of its catalog entry, with their names and types.

## Other rules
- An empty chain string, an empty chain and a comma at the end are refused. One semicolon at the end is allowed.
- A comma that has no ports to join isn't a mistake, as in `split[a][b],[b][a]mix`.
- These are refused: an option that's given twice, a positional value after a named one, and more labels than a stage has ports.
- Names, labels and choices are compared byte for byte, so `[a]` and `[A]` differ.
- Only one mistake is reported. The syntax is checked first, then each stage in turn, then labels, types and loops.
- A chain with too many ports is refused at the name of the first stage that goes over the limit.
- A label that's produced twice is refused at all the outputs that have it, and one that would feed two inputs at all those inputs. A loop is refused at its stages' names, as the data flows, from the one that's written first. If there are several loops, one is reported.
- `explain` shows a control character, or anything that would take no room, as a space, so that every place gets a caret. It counts a joined emoji as two columns.
- `Catalog.allow` works in one direction, and two allowed steps don't add up to a third.
