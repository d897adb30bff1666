# A newspaper's routes after three redesigns. The first rule that matches wins.
set section = "news" | "sport" | "culture"

# Today's site
/ serve
/{section: section} serve
/{section: section}/{year: 2005..2099}/{slug} serve
/sport/2012/olympics -> /specials/london  # never got any visitors

# The redesign of 2016
/stories/{section: section}/{year: year}/{slug} -> /{section}/{year}/{slug}
/comment/{slug} -> /opinion/{slug}

# The redesign of 2009
/archive/{year: 2005..2009}/{section: section}/{slug} -> /stories/{section}/{year}/{slug}
/opinion/{slug: word} -> /comment/{slug}
/opinion/{id: number} serve
/columnists/{slug} -> /opinion/{slug}
