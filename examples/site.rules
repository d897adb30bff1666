/news/{slug} serve
/stories/{slug} -> /news/{slug}
/old/about serve
/old/{slug} -> /stories/{slug}
/comment/{slug} -> /opinion/{slug}
