/news/{slug} serve
/stories/{slug} -> /news/{slug}
/old/about serve
/comment/{slug} -> /opinion/{slug}
