# redirects

`redirects` reads a website's routing rules, and finds the redirects that go nowhere or take too
long. It covers every address that the rules can match, so you don't need a list of links to try.

Build it, and then run the examples on this page from the project's top folder:

```sh
stet release -o out/redirects
```

Here are five rules. Each one either serves a page or redirects, and the first that matches an
address wins. `{slug}` stands for any one segment, which is the text between two slashes.

```console
$ cat examples/site.rules
/news/{slug} serve
/stories/{slug} -> /news/{slug}
/old/about serve
/old/{slug} -> /stories/{slug}
/comment/{slug} -> /opinion/{slug}
```

`check` reports what's wrong with them:

```console
$ out/redirects check examples/site.rules
examples/site.rules:4: long chain: it takes up to 2 redirects to get to a page
  family:   /old/{slug}  (unless taken by line 3)
  example:  /old/example
         -> /stories/example  (line 4)
         -> /news/example  (line 2)
            served by line 1
  shortcut: replace line 4 with
    /old/{slug} -> /news/{slug}

examples/site.rules:5: dead end: it redirects to where no rule matches
  family:   /comment/{slug}
  example:  /comment/example
         -> /opinion/example  (line 5)
            dead end: no rule matches

5 rules checked: 1 long chain, 1 dead end
```

The first finding says that `/old/example` takes two redirects where one would do. A *chain* is the
redirects that an address takes, and a *family* is a pattern for the addresses that take the same
ones. A *shortcut* is a rule that sends a family straight to its page. The second finding says that
line 5 sends its visitors to an address that has no rule.

There are five kinds of finding, and `examples/newspaper.rules` has all but the last:

| Finding | What it means |
|-|-|
| unreachable | Earlier rules take every address that this rule matches. |
| dead end | A redirect leads to an address that no rule matches. |
| loop | The redirects come back to an address that they've already been to. |
| long chain | An address takes two redirects or more to get to a page. |
| unresolved | An address is still being redirected at the depth limit, which is 20 redirects. |

## Writing rules

Each line has one rule, or gives a name to a set of segments. It may end with a `#` comment.

```text
set section = "news" | "sport"           # a named set
/{s: section}/{y: year}/{slug} serve     # serves a page
/old/{y: 1998..2004}/{slug} -> /news/{y}/{slug}
```

A pattern matches a fixed number of whole segments. `{slug}` captures any segment, and `{slug: SET}`
one from a set. A redirect's target can use what its pattern captured.

| Set | Members |
|-|-|
| `"news"` | that segment |
| `2004`, `1..12`, `01..12` | those numbers, with the leading zeros that are shown |
| `number`, `word`, `any` | 1 to 18 digits; any other segment; either |
| `year` | `1900..2099` |
| `section \| 2004` | the members of either |
| `any except "a" \| "b"` | the members of the left side that aren't on the right |

### Mistakes that are refused

Other servers' placeholders, such as `:slug` and `$1`, are mistakes: no segment may start with `:`
and an ASCII letter, or be `$` and digits alone, once its escapes are read. `a:b`, `$5-off` and
`%3Aslug` are plain words.

Two slips at the end of a path are mistakes too, though a comment may hold either:

- No segment may end with a plain `;`, as in `/a -> /b;`, wherever it's written. `a;b` and `a%3B`
  are plain words.
- An arrow may not have a `-` directly before it, as in `/a-->/b`. `/a->/b` and `/a- -> /b` are
  valid.

Other stray text, such as `[slug]` or `$1.html`, is read as a plain word.

### Escapes

A segment may have `%` escapes, in a pattern, a target, a set's quoted member or the pattern that's
given to `trace`. The case of their hex digits never matters.

- An escape of an ASCII letter, a digit, one of `- . _ ~`, or (in UTF-8) a character beyond ASCII,
  is that character. So `/caf%C3%A9` is `/café`, and `%32004` is the year 2004.
- Any other escape differs from the plain character: `%2F` is no slash, `%2B` isn't `+`, and `%2541`
  is neither `%41` nor `A`. Bytes that aren't UTF-8 are allowed, and `%E9` isn't `é`.
- A `%` without two hex digits after it is a mistake. Write a percent sign as `%25`.
- Addresses, families and shortcuts are printed in one spelling. A character is plain if it's the
  same as its escape and a segment may hold it plainly. Every other escape stays, in upper case, as
  `%20` and `%C2%A0` do. Lines that `shorten` doesn't replace stay as they were written.

Nothing else counts as the same. So `/News` isn't `/news`, `/07` isn't `/7`, and `e` with a
combining accent isn't `é`. If your server treats those alike, a loop through them can be missed.

## The other commands

No command changes a file, and each reads standard input if you give `-` as the file's name. The
exit code is 1 if `check` finds anything or `compare` finds harm, 2 for bad input and 3 if output
was lost.

### Following an address

`trace` shows every way that an address or a pattern can go.

```console
$ out/redirects trace examples/site.rules '/old/{slug}'
/old/about
  example:  /old/about
            served by line 3

/old/{slug: any except "about"}
  example:  /old/example
         -> /stories/example  (line 4)
         -> /news/example  (line 2)
            served by line 1
```

### Putting the shortcuts in place

`shorten` prints the file with the shortcuts that `check` proposes in place, and its comments kept.
If you add shortcuts by hand, work from the bottom up, since each one moves the lines below it.

```console
$ out/redirects shorten examples/site.rules
/news/{slug} serve
/stories/{slug} -> /news/{slug}
/old/about serve
/old/{slug} -> /news/{slug}
/comment/{slug} -> /opinion/{slug}
```

### Shortcuts for a CDN

`shortcuts` prints just the shortcuts, as a file of rules for a CDN that tries them first and passes
any other address on to the site.

```console
$ out/redirects shortcuts examples/site.rules
/old/{slug: any except "about"} -> /news/{slug}  # line 4
```

- Each line names the line that it speeds up. They come in the order of those lines, and for one
  line widest first. With no long chain nothing is printed, and the exit code is 0 either way.
- The site's own sets are written out in full. Built-in names such as `year` stay.
- The same addresses get a shortcut as with `shorten` and the same options. But the CDN doesn't have
  the site's earlier lines, so what they take is cut out, as `/old/about` is above. That can leave
  a shortcut in pieces, and so give a rule more lines than `--families`.

Don't pick the lines out of `shorten`'s output instead, since those count on the lines above them.
The file is only right for the rules that it was made from, so make it again when they change.

### Comparing two versions

`compare OLD NEW` shows what an edit does to every address. Here line 4 of `examples/site.rules` has
been deleted:

```console
$ cat examples/edited.rules
/news/{slug} serve
/stories/{slug} -> /news/{slug}
/old/about serve
/comment/{slug} -> /opinion/{slug}
$ out/redirects compare examples/site.rules examples/edited.rules
lost: was line 4, now no rule
  family:   /old/{slug}  (unless taken by old line 3)
  old:      /old/example
         -> /stories/example  (line 4)
         -> /news/example  (line 2)
            served by line 1
  new:      /old/example
            no rule matches

compared: 1 lost
```

One of the two files may be `-`, so this compares a file with its last commit:

```sh
git show HEAD:examples/site.rules | out/redirects compare - examples/site.rules
```

An OLD with no rules is refused as bad input, even if it has sets or comments, so a `git show` that
fails can't let an edit pass. An empty file is valid as NEW, and for the other commands.

An address has a page if it ends at an address that's served, and two pages are the same if those
addresses are. An address that OLD redirects to a page *follows* that page if, in NEW, it and the
page's address end at the same page, or both have none. It gets no finding, but a lost or moved
page's finding lists its old line after `also reached from`. Any other address is:

| Kind | If it | Exit code |
|-|-|-|
| lost | had a page, and now has none | 1 |
| diverted | was redirected to a page, and has a page now | 1 |
| broken | matched no rule, and is now redirected into a loop or a dead end | 1 |
| moved | was served, and is now redirected to a page | 0 |
| gained | had no page, and now has one | 0 |

An address that already looped or met a dead end in OLD isn't broken, even if it now does so in
another way. `check` finds those.

Whatever else holds, an address is *unresolved*, with exit code 1, if `--depth` cuts off its chain
in either file, or its old page's chain in NEW. So a new loop or dead end that's past the limit is
unresolved and not broken, and a file with such a chain doesn't pass even against itself. A finding
prints just the address's own two chains. If both look complete, `trace` the old page in NEW.

## Options

| Option | Default | Meaning |
|-|-|-|
| `--depth N` | 20 | A chain that needs more than N redirects is cut off, and labeled unresolved. |
| `--long N` | 2 | A chain of N redirects or more to a page is long. |
| `--families N` | 3 | A finding lists its N widest families, and a rule gets up to N shortcuts. |

In `check`, `shorten`, `shortcuts` and `compare`, families and shortcuts come widest first, whether
or not any are left out.

- A family's width is the product of its segments' sizes.
- A segment's size is how many members it has, but at most 1,000,000. So a fixed segment is 1 and
  `year` is 200, while `any`, `word` and `number` are all 1,000,000, even with a few exceptions.
- A family is measured whole, also where it's printed cut short or earlier lines take some of it.
- Of two with the same width, the one with fewer fixed segments comes first. Otherwise they stay in
  the order that they were found in.

## What's proved, and what's tested

In short, it's proved that no problem or change is missed, that each one that's found is real, and
that no shortcut changes where an address ends up. Reading the rules and writing the report are only
tested.

### Proved

These hold for every list of rules and every address, once the rules have been read. They take it
that your server and your CDN match addresses as "Writing rules" says.

For chains:

- **The first matching rule wins.** Each example takes exactly the redirects of its chain, and ends
  as the chain says. In `check` and `trace`, so does the rest of its family, apart from what an
  earlier rule takes.
- **A chain stops when its example comes round.** An example is never at one address twice, except
  where a loop ends.
- **A chain is unresolved only at the depth limit,** when it would be redirected again and its
  example hasn't come round. No chain is followed further.
- **An address's text means that address.** Different addresses have different texts, and a word
  that stands for "any other", such as `example`, is never one that the rules name.

For `check` and `trace`:

- **No problem is missed.** Every unreachable rule has a finding. If an address meets one of the
  other four problems, a finding of that problem names the address's first rule. The report shows
  just the first few of a finding's families and lines, and counts the rest.
- **Every finding is real.** No address gets to a rule that's called unreachable. Any other
  finding's examples start at its rule and run into its cause, and so does some address from each
  rule that it's also reached from.
- **"Taken by" is exact.** It lists all the earlier rules that get some of the family, and no
  others.
- **`trace` misses nothing.** Every address of the pattern is in one of the chains found for it.

For shortcuts:

- **Shortcuts keep every destination.** Put any findings' shortcuts where `check` says, or use the
  file that `shorten` prints. Then each address ends where it did, an address that looped still
  loops, and the same addresses have pages.
- **The CDN's file keeps every destination too,** in front of the rules that it was made from. It
  matches an address exactly when the address's first rule has a shortcut for it.
- **Each long chain's finding has a shortcut,** and no other finding does.

For `compare`:

- **No change is overlooked.** Every lost, diverted, broken, moved, gained or unresolved address has
  a finding, which names the first rule that matches it in each file.
- **Every finding is real.** Each example is in its family, has that kind of change and those first
  rules, and follows exactly its two chains. Each rule that a finding is also reached from has an
  address that follows one of its pages.
- **An edit that passes leaves every link with a page,** if it had one within the depth limit. It
  needn't be the same page: stories that now all go to the front page are only *moved*, and pass.
- **Nor does it add a redirect to nowhere.** Any address that NEW redirects without getting to a
  page was redirected without getting to one in OLD too.
- **It never runs against an OLD with no rules.**

For `--families`:

- **The widest are kept.** When a finding's families or a rule's shortcuts are cut to that many,
  none that's left out is wider than one that's kept, and those that are kept come widest first.

### Gaps in the proofs

- An address that loops is counted as unresolved if the depth limit cuts its family off first. It's
  only tested that no other loop, and no other change in `compare`, is counted that way.
- What `shorten` and `shortcuts` print is proved safe, but not complete. It's only tested that both
  speed up every address that `check` proposes a shortcut for.
- For `--families`, it's only tested that each family is brought to the cut, and that those that are
  kept are printed in their order. So are the number and the width of the long chains that are
  counted in bulk (see "Speed").
- The proofs stop at the findings, the chains and the text of one address, and are about runs that
  finish. Nothing proves that a run can't panic or take very long.

### Checked on every run

Each shortcut that `check` prints, and all that `shorten` and `shortcuts` print, reads back as the
very rules that the proofs are about. The CDN's file is read without the site's sets, so it's valid
by itself. A run that failed this check would panic and print nothing.

### Only tested

- **Reading.** Rules and patterns are read rightly, and a set treats all the words that no rule
  names alike. Odd line breaks, invisible characters, other servers' placeholders and the two slips
  are refused.
- **Spelling.** Each segment gets its one spelling, and respelling a file changes no report.
- **Writing.** Families, line numbers, counts and the rest of a report are written rightly. A family
  that isn't cut short reads back as itself, and its ranges are joined.
- **Findings.** A cause is reported once, at its nearest rule. Families don't overlap, and those of
  equal width come in the order that "Options" gives.
- **Shortcuts.** A shortcut saves redirects, and a rule is replaced whenever it could be. The lines
  that `shortcuts` prints are in order, have the right `# line N` and don't overlap.
- **Comparing.** `compare` reads the two files' words alike, has one finding for each kind and pair
  of lines, sorts them, and leaves no line out of `also reached from`. Its families hold the
  addresses that changed, go as their examples do, and aren't cut up for what earlier old lines
  take.
- **Running.** The options and exit codes work as described, several large sites keep to a time
  limit, and the families that `check` leaves out take no memory. The figures in "Speed" were
  measured by hand.

The tests hold what `check`, `trace`, `shorten` and `shortcuts` print for 4,000 random files against
a plain router that works on text, and what `compare` prints for 2,000 random edits. They also carry
out the printed shortcuts singly, by finding and all together. `stet prove` runs the proofs, and
`stet test --scripts` runs the tests.

## Speed

5,000 rules usually take a second or two, or a few seconds for `compare`. The work grows with the
number of families. Each general rule has a family for every special case that it leads to, and
redirects that can follow each other multiply them.

`check`, `shorten` and `shortcuts` keep only the widest families, and count the rest. Where
neighboring rules lead on alike to pages, their long chains are counted in bulk. Loops, dead ends,
unresolved chains and those shorter than `--long` are always followed one by one. `compare` follows
every family, and holds all of one rule's at once, as `trace` does with its pattern's.

[test/sites.sh](test/sites.sh) makes each of the sites that are named below:

```sh
sh test/sites.sh padded | out/redirects check - | tail -n 1
```

The times are for one core. Where no memory is given, it's under 200 MB.

| Site | `check` or `shorten` | `compare`, with one line deleted |
|-|-|-|
| `sections`: 500 old sections that lead to 4,000 renamed stories | 1 s | 4 s, or 11 s if all their pages move |
| `mixed`: 2,500 moved stories, 2,400 renamed for any date and 100 renamed sections | 1 s | 2 s |
| The same, if the renames take only years and the other rules take any segment there | 7 s, 400 MB | 8 s, 400 MB |
| `padded`: 2,060 renames and fixes that combine in 8 million ways | 1 s | 80 s, 5 GB |
| The same, if only years are served, so that each way has a dead end too | 40 s | 155 s, 11 GB |
| `reordered`: 45 renamed sections, and a rule that reorders segments in a loop | 45 s | 60 s |
| `prefixes`: 96 rules that drop 15 old prefixes | under 1 s | 75 s, 600 MB |

The last two grow very steeply, with each section or each segment that's added. These are slow too:

| Shape | Cost |
|-|-|
| `check` of `padded` with `--depth 3`, which cuts most of its chains off | 20 s |
| `check` of `padded` with `--long 6`, which makes none of them long | 60 s |
| Each general rule that leads to 5,000 stories, spread over sections and dates | up to 1 s or so |
| 1,000 rules that each fix two of five segments, from 20 words | 10 s |
| 300 such rules, if each has a word of its own | 80 s, 6 GB |
| `shortcuts` for one general rule below 300 rules that each fix two of five segments | up to 10 s, 340 MB and 230,000 lines |
| `compare` of 50 general rules that each lead to 1,000 deleted stories, in any of 700 sections | 15 s to over a minute, up to 500 MB |

`shortcuts` usually takes about as long as `shorten`, but its file grows with the special cases that
a shortcut has to be cut around. One general rule below 5,000 dated stories gets about 5,700 lines.
