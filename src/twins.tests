import ./site { read_site }

// True if `/in/a/{x}` and `/in/b/{x}` are twins, when they go on to these targets.
fn have_twins(first: Str, second: Str, other_rule: Str = "") -> Bool {
  book = read_site("""
    /in/\{s}/\{x} -> /\{s}/\{x}
    /a/\{x} -> {first}
    /b/\{x} -> {second}
    {other_rule}
    """).book
  found = chains.trace_family(book, book.rules[0].pattern, 1)
  are_twins(book, found[0], found[1])
}

test "chains are twins if they go on to addresses that no pattern tells apart" {
  expect have_twins(`/c/{x}`, each(`/c/{x}`, `/d/{x}`))
  expect have_twins(`/01/{x}`, `/12/{x}`, `/{m: 01..12}/{x} serve`)
  expect not have_twins(`/12/{x}`, each(`/13/{x}`, `/00/{x}`), `/{m: 01..12}/{x} serve`)
  expect not have_twins(`/c/{x}`, `/d/{x}`, each("/c/e serve", "/d serve"))
  expect not have_twins(`/c/{x}`, each(`/{x}/c`, "/c/d", "/c", `/c/{x}/`))
  expect not have_twins("/c/d", "/c/")
}
