# redirects

Finds the redirects that go nowhere in a file of ordered routing rules. It pushes whole families of
addresses through the rules, splitting them wherever an earlier rule takes some away. It reports
unreachable rules, loops and dead ends, each with an example, and proposes shortcuts for long
chains. It also compares two versions of the rules, to show what an edit breaks.

    stet release -o out/redirects
    out/redirects check examples/newspaper.rules
    out/redirects trace examples/newspaper.rules '/comment/{slug}'
    out/redirects shorten examples/newspaper.rules | out/redirects check -
    out/redirects shortcuts examples/newspaper.rules > cdn.rules
    git show HEAD:site.rules | out/redirects compare - site.rules

`check` prints findings like this one:

    examples/newspaper.rules:11: dead end: it redirects to where no rule matches
      family:   /stories/{section: section}/{year: 1900..2004}/{slug}
      example:  /stories/news/1900/example
             -> /news/1900/example  (line 11)
                dead end: no rule matches

`trace` shows every way that an address or a pattern can go. `shorten` prints the file with the
shortcuts that `check` proposes in place, and its comments kept. No command changes a file. If you
add shortcuts by hand, work from the bottom up, since each one moves the lines below it.

| Option | Default | Meaning |
|-|-|-|
| `--depth N` | 20 | A chain that needs more than N redirects is cut off, and labeled unresolved. |
| `--long N` | 2 | A chain of N redirects or more to a page is long. |
| `--families N` | 3 | A finding lists its N widest families, and a rule gets up to N shortcuts. |

The exit code is 1 if `check` finds anything or `compare` finds harm, 2 for bad input and 3 if
output was lost.

### The widest families

In `check`, `shorten`, `shortcuts` and `compare`, families and shortcuts come widest first, whether
or not any are left out.

- A family's width is the product of its segments' sizes.
- A segment's size is how many members it has, but at most 1,000,000. So a fixed segment is 1 and
  `year` is 200, while `any`, `word` and `number` are all 1,000,000, even with a few exceptions.
- A family is measured whole, also where it's printed cut short or earlier lines take some of it.
- Of two with the same width, the one with fewer fixed segments comes first. Otherwise they stay in
  the order that they were found in.

## Shortcuts for a CDN

`shortcuts RULES` prints just the shortcuts, as a file of rules for a CDN that tries them first and
passes any other address on to the site. For these rules:

    /old/kept serve
    /old/{slug} -> /mid/{slug}
    /mid/{slug} -> /new/{slug}
    /new/{slug} serve

it prints:

    /old/{slug: any except "kept"} -> /new/{slug}  # line 2

- Each line names the line that it speeds up. They come in the order of those lines, and for one
  line widest first. With no long chain nothing is printed, and the exit code is 0 either way.
- The site's own sets are written out in full. Built-in names such as `year` stay.
- The same addresses get a shortcut as with `shorten` and the same options. But the CDN doesn't have
  the site's earlier lines, so what they take is cut out, as `/old/kept` is above. That can leave a
  shortcut in pieces, and so give a rule more lines than `--families`.

Don't pick the lines out of `shorten`'s output instead, since those count on the lines above them.
The file is only right for the rules that it was made from, so make it again when they change.

## Comparing two versions

`compare OLD NEW` covers every address. One of the files may be `-`. An OLD with no rules is refused
as bad input, even if it has sets or comments, so a `git show` that fails can't let an edit pass. An
empty file is valid as NEW, and for the other commands.

    lost: was line 2, now no rule
      family:   /comment/{slug}
      old:      /comment/example
             -> /news/example  (line 2)
                served by line 1
      new:      /comment/example
                no rule matches

    compared: 1 lost

An address has a page if it ends at an address that's served, and two pages are the same if those
addresses are. An address that OLD redirects to a page *follows* that page if, in NEW, it and the
page's address end at the same page, or both have none. It gets no finding, but a lost or moved
page's finding lists its old line after `also reached from`. Any other address is:

| Kind | If it | Exit code |
|-|-|-|
| lost | had a page, and now has none | 1 |
| diverted | was redirected to a page, and has a page now | 1 |
| broken | matched no rule, and is now redirected into a loop or a dead end | 1 |
| moved | was served, and is now redirected to a page | 0 |
| gained | had no page, and now has one | 0 |

An address that already looped or met a dead end in OLD isn't broken, even if it now does so in
another way. `check` finds those.

Whatever else holds, an address is *unresolved*, with exit code 1, if `--depth` cuts off its chain
in either file, or its old page's chain in NEW. So a new loop or dead end that's past the limit is
unresolved and not broken, and a file with such a chain doesn't pass even against itself. If both
printed chains look complete, `trace` the old page in NEW.

## Writing rules

Each line has one rule, and the first rule that matches wins.

    set section = "news" | "sport"           # a named set
    /{s: section}/{y: year}/{slug} serve     # serves a page
    /old/{y: 1998..2004}/{slug} -> /news/{y}/{slug}

A pattern matches a fixed number of whole segments. `{slug}` captures any segment, and `{slug: SET}`
one from a set. Other servers' placeholders, such as `:slug` and `$1`, are mistakes: no segment may
start with `:` and an ASCII letter, or be `$` and digits alone, once its escapes are read. `a:b`,
`$5-off` and `%3Aslug` are plain words.

Two slips at the end of a path are mistakes too, though a comment may hold either:

- No segment may end with a plain `;`, as in `/a -> /b;`. `a;b` and `a%3B` are plain words.
- An arrow may not have a `-` directly before it, as in `/a-->/b`. `/a->/b` and `/a- -> /b` are
  valid.

Other stray text, such as `[slug]` or `$1.html`, is read as a plain word.

| Set | Members |
|-|-|
| `"news"` | that segment |
| `2004`, `1..12`, `01..12` | those numbers, with the leading zeros that are shown |
| `number`, `word`, `any` | 1 to 18 digits; any other segment; either |
| `year` | `1900..2099` |
| `section \| 2004` | the members of either |
| `any except "a" \| "b"` | the members of the left side that aren't on the right |

### Escapes

A segment may have `%` escapes, in a pattern, a target, a set's quoted member or the pattern that's
given to `trace`. The case of their hex digits never matters.

- An escape of an ASCII letter, a digit, one of `- . _ ~`, or (in UTF-8) a character beyond ASCII,
  is that character. So `/caf%C3%A9` is `/café`, and `%32004` is the year 2004.
- Any other escape differs from the plain character: `%2F` is no slash, `%2B` isn't `+`, and `%2541`
  is neither `%41` nor `A`. Bytes that aren't UTF-8 are allowed, and `%E9` isn't `é`.
- A `%` without two hex digits after it is a mistake. Write a percent sign as `%25`.
- Addresses, families and shortcuts are printed in one spelling. A character is plain if it's the
  same as its escape and a segment may hold it plainly. Every other escape stays, in upper case, as
  `%20` and `%C2%A0` do. Lines that `shorten` doesn't replace stay as they were written.

Nothing else counts as the same. The case of letters matters, so `/News` isn't `/news`, and `e` with
a combining accent isn't `é`. If your server treats those alike, a loop through them can be missed.

## What's proved, and what's tested

Proved for every list of rules and every address, once the rules have been read. Reading gives each
segment its one spelling, and that's only tested. The proofs take it that your server and your CDN
match addresses as "Writing rules" says.

- **The first matching rule wins.** Each example takes exactly the redirects of its chain, each by
  the first rule that matches, and ends as the chain says. In `check` and `trace`, so does every
  other address of its family, apart from those that an earlier rule takes.
- **A chain stops when its example comes round.** An example is never at one address twice, except
  where a loop ends.
- **A chain is unresolved only at the depth limit,** when it would be redirected again and its
  example hasn't come round. No chain is followed further, and one that's called a page, a dead end
  or a loop really is one.
- **No problem is missed.** Every unreachable rule has a finding. If an address's redirects meet a
  dead end, loop, make a long chain or pass the depth limit, a finding of that problem names the
  address's first rule. The report shows just the first few of a finding's families and lines, and
  counts the rest.
- **Every finding is real.** No address gets to a rule that's called unreachable. Any other
  finding's examples start at its rule and run into its cause, and so does some address from each
  rule that it's also reached from.
- **Shortcuts keep every destination.** Each long chain's finding has a shortcut, and no other
  finding does. Put any findings' shortcuts where `check` says, or use the file that `shorten`
  prints. Then each address ends where it did, however many redirects that takes, an address that
  looped still loops, and the same addresses have pages.
- **The CDN's file keeps every destination too,** when it's put in front of the rules that it was
  made from. It matches an address exactly when the address's first rule has a shortcut for it.
- **`--families` keeps the widest.** When a finding's families or a rule's shortcuts are cut to that
  many, none that's left out is wider than one that's kept, and those that are kept come widest
  first. Bringing each family to that cut, and printing them in that order, are only tested. So is
  the width of the long chains that are counted in bulk (see "Speed").
- **"Taken by" is exact.** The lines after those words are all the earlier rules that get some
  address of the family, and no others.
- **`trace` misses nothing.** Every address of the pattern is in one of the chains found for it.
- **`compare` overlooks no change.** Every lost, diverted, broken, moved, gained or unresolved
  address has a finding, which names the first rule that matches it in each file.
- **Every finding of `compare` is real.** Each example is in its family, has that kind of change and
  those first rules, and follows exactly its two chains. Each rule that a finding is also reached
  from has an address that follows one of its pages.
- **A comparison that passes leaves every link with a page.** If nothing is reported as lost,
  diverted, broken or unresolved, every address that had a page within the depth limit still has
  one. It needn't be the same page: stories that now all go to the front page are only *moved*, and
  pass.
- **Nor does it add a redirect to nowhere.** After such a comparison, any address that NEW redirects
  without getting to a page was redirected without getting to one in OLD too.
- **`compare` never runs against an OLD with no rules.**
- **An address's text means that address.** Each piece between its slashes stands for just the
  segment that it was written for, so different addresses have different texts. A word that stands
  for "any other", such as `example`, is never one that the rules name.

The proofs leave these gaps:

- An address that loops is counted as unresolved if the depth limit cuts its family off first. It's
  only tested that no other loop, and no other change in `compare`, is counted that way.
- They say that what `shorten` and `shortcuts` print is safe, but not that it's complete. It's only
  tested that both speed up every address that `check` proposes a shortcut for.
- They stop at the findings, the chains and the text of one address, and are about runs that finish.
  Nothing proves that a run can't panic or take very long.

Checked on every run: each shortcut that `check` prints, and all that `shorten` and `shortcuts`
print, reads back as the very rules that the proofs are about. The CDN's file is read without the
site's sets, so it's valid by itself. A run that failed this check would panic and print nothing.

Only tested:

- reading rules and patterns, including that a set treats all the words that no rule names alike,
  and that odd line breaks, invisible characters, other servers' placeholders and the two slips are
  refused
- which spellings of a segment count as the same, and that respelling a file changes no report
- that a family that isn't cut short reads back as itself, and that its ranges are joined
- writing families, line numbers, counts and the rest of a report, and the options and exit codes
- that a cause is reported once, at its nearest rule, and the order of families of equal width
- that a shortcut saves redirects, and that a rule is replaced whenever it could be
- the order of the lines that `shortcuts` prints, their `# line N`, and that no two of them overlap
- that `compare` reads the two files' words alike, has one finding for each kind and pair of lines,
  sorts them, and leaves no line out of `also reached from`
- that its families hold the addresses that changed, go as their examples do, and aren't cut up for
  what earlier old lines take
- that families don't overlap, and how much time and memory a large file takes

The tests hold what `check`, `trace`, `shorten` and `shortcuts` print for 4,000 random files against
a plain router that works on text. Half of the files use all of the notation, with varied options
and escapes. The tests carry out the printed shortcuts singly, by finding and all together. What
`compare` prints for 2,000 random edits is held against the same router.

## Speed

5,000 rules usually take a second or two, or a few seconds for `compare`. The work grows with the
number of families. Each general rule has a family for every special case that it leads to, and
redirects that can follow each other multiply them. The times below are for one core. Where no
memory is given it's under 200 MB. REVIEWS.md has the four files that are named.

`check`, `shorten` and `shortcuts` keep only the widest families, and count the rest. Where
neighboring rules lead on alike to pages, their long chains are counted in bulk. Loops, dead ends,
unresolved chains and those shorter than `--long` are always followed one by one. `compare` follows
every family, and holds all of one rule's at once, as `trace` does with its pattern's.

| Site | `check` or `shorten` | `compare`, with one line deleted |
|-|-|-|
| 500 old sections that lead to 4,000 renamed stories | 1 s | 4 s, or 11 s if all their pages move |
| `mixed.rules`: 2,500 moved stories, 2,400 renamed for any date and 100 renamed sections | 1 s | 2 s |
| The same, if the renames take only years and the other rules take any segment there | 7 s, 400 MB | 8 s, 400 MB |
| `padded.rules`: 2,060 renames and fixes that combine in 8 million ways | 1 s | 80 s, 5 GB |
| The same, if only years are served, so that each way has a dead end too | 40 s | 155 s, 11 GB |
| `reordered.rules`: 45 renamed sections, and a rule that reorders segments in a loop | 45 s | 60 s |
| `prefixes.rules`: 96 rules that drop 15 old prefixes | under 1 s | 75 s, 600 MB |

The last two grow very steeply, with each section or each segment that's added. Some other shapes
are slow too:

- `check` of `padded.rules` takes 20 seconds with `--depth 3`, which cuts most of its chains off,
  and a minute with `--long 6`, which makes none of them long.
- Each general rule that leads to 5,000 stories, spread over sections and dates, takes up to a
  second or so.
- 1,000 rules that each fix two of five segments, from 20 words, take about 10 seconds. If each rule
  has a word of its own, just 300 take 80 seconds and 6 GB.
- `shortcuts` usually takes about as long as `shorten`, but its file grows with the special cases
  that a shortcut has to be cut around. One general rule below 5,000 dated stories gets about 5,700
  lines. Below 300 rules that each fix two of five segments, it can get 230,000, in up to 10 seconds
  and 340 MB.
- `compare` is slow where special cases cross. 50 general rules that each lead to 1,000 deleted
  stories, in any of 700 sections, can take from 15 seconds to over a minute, and up to 500 MB.
