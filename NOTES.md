# Notes

## Rules that must always hold
1. The first rule that matches an address is the one that handles it.
2. Every finding is true of its examples. Each example follows exactly the chain that's printed beside it, or both chains in `compare`, and is at no address twice, except where a loop ends. Each line that a finding is also reached from has an address that the finding is true of, or in `compare` one that follows one of its pages.
3. A shortcut never changes where any address ends up, whether it's in the site's file or at a CDN that's asked first. What `shortcuts` prints for the CDN is a valid file of rules by itself, and gives a shortcut to every address that gets one from `shorten`.
4. A chain that's cut off by the depth limit is called unresolved, and never a page, a loop or a dead end.
5. A rule is called unreachable exactly when no address can get to it, so one that's only partly hidden isn't a finding.
6. No address that loops or meets a dead end is overlooked.
7. Respelling a valid file's segments in ways that count as the same changes nothing that `check`, `trace`, `shortcuts` or `compare` prints.
8. Every address, shortcut and uncut family that's printed reads back as just what it stood for.
9. `compare` overlooks no change: every lost, diverted, broken, moved, gained or unresolved address has a finding with its two lines, of its own kind or unresolved. So an edit that passes redirects no address to nowhere, unless OLD did so too.
10. Nothing that `--families` leaves out is wider than a family or shortcut that's kept beside it. Each is measured whole, before `shortcuts` cuts anything out of it.
11. Nothing is skipped to save time or memory: the findings, the families and their counts are those that listing every route would give.

## Other rules that a user would notice
- `/a` and `/a/` are different addresses. A capture never matches the nothing after a final slash.
- A segment can't be `.` or `..`, even escaped. It can hold any kind of space, a control character, an invisible character or any of `" # * < > ? \ { | }` only as an escape. So there are no queries, fragments or redirects to other sites. The joiners and variation selectors that some scripts and emoji are spelled with are allowed plainly.
- A `#` starts a comment only at the start of a line or after white space.
- A line ends with LF or CR LF. Any other line break inside a line, such as a bare CR, is refused, even in a comment.
- A rule may use a set that's defined further down. A set may use only those above it, and can't be defined twice.
- Only one mistake in a file is reported, and line ends are checked first, then sets and then rules.
- A loop or a dead end is reported once, at the rule that's nearest to it, with the other rules that lead there. A rule in a loop's circle is nearer than any outside it. Loops through the same set of rules count as one.
- If an example comes round sooner than the rest of its family, the addresses like the example are split off as a family of their own.
- A shortcut replaces its rule if the rule is left with nothing to do, and otherwise goes just above it.
- A description cuts a list of more than six members or lines short. A shortcut is always written in full.
- A set's numbers are listed by their count of digits, and then by value. On either side of `except`, a range or a number that ends at 9, 99, 999 and so on is joined to one that begins at the next number, unless the first begins with a leading zero (`0` alone isn't one). A joined range stands where its first part did, and counts as one member. So `1..9 | 05 | 10..20` is written `1..20 | 05`, and `01..99 | 100..200` stays.
- A set that has the largest number, 18 nines, is written as `number except` the numbers that it lacks, even if a range would be shorter.
- `shorten` ends every line with CR LF if any line had one, and drops a byte order mark.
- What `shortcuts` cuts out of a shortcut includes what has a shortcut of its own further up, so no two of its lines match one address. A rule's lines are ranked after that cut, so the pieces of one shortcut needn't be next to each other.
- `compare` has one finding for each kind and pair of first lines. They're sorted by kind (lost, diverted, broken, unresolved, moved, gained), then old line, then new line, with "no rule" last.
- `compare` reports a mistake in OLD, or that it has no rules, before a mistake in NEW.
- A family of `compare` is split wherever its addresses part ways in either file, but not for addresses that rules above its old line take. With no old line, it holds just the addresses that the finding is about.
- Where the old pages go in NEW splits a family only if its addresses wouldn't all have the same kind of change.
- A diverted family may hold addresses whose ends only happen to coincide, but its example is never one. Those addresses follow their pages, so their line is among those that a moved page is also reached from.
- `compare` names captures as the old line does, or the new if there's none. It prints a set's name only if both files define it, with the same members.
- `check` writes the file's name as error messages do, with control characters escaped, as in `x\x1b[31m\x0ay.rules`.
- The counts in a report's last line have commas, as in `compared: 2,500 lost`.
