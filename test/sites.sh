# Prints a large file of rules, for the scripts here and for trying the costs in README.md, as in
# `sh test/sites.sh padded > padded.rules`. It has no #! line, or it would be run as a test.
set -eu

case ${1-} in
  # Old sections lead to renamed stories.
  sections) awk 'BEGIN {
    for (i = 0; i < 500; i++) printf "/old-%d/{slug} -> /news/{slug}\n", i
    for (i = 0; i < 4000; i++) printf "/news/story-%d -> /news/title-%d\n", i, i
    print "/news/{slug} serve"
  }' ;;

  # Stories have moved, others were renamed for any date, and renamed sections lead to both.
  mixed) awk 'BEGIN { p = "{y}/{m}/{d}"
    for (i = 0; i < 2500; i++) {
      d = sprintf("%d/%02d/%02d", 2000 + i % 23, 1 + i % 11, 1 + i % 28)
      printf "/sec-%d/%s/piece-%d -> /news/%s/piece-%d-new\n", i % 29, d, i, d, i
    }
    for (i = 0; i < 2400; i++) printf "/{s}/%s/story-%d -> /{s}/%s/title-%d\n", p, i, p, i
    for (i = 0; i < 100; i++) printf "/old-%d/%s/{slug} -> /sec-%d/%s/{slug}\n", i, p, i % 29, p
    printf "/{s}/%s/{slug} serve\n", p
  }' ;;

  # An address may need any mix of a new title, a new section, a padded date and a dropped slash.
  padded) awk 'BEGIN { p = "{y}/{m}/{d}"
    for (i = 0; i < 2000; i++) printf "/{s}/%s/story-%d -> /{s}/%s/title-%d\n", p, i, p, i
    for (i = 0; i < 40; i++) printf "/old-%d/%s/{slug} -> /sec-%d/%s/{slug}\n", i, p, i, p
    for (i = 1; i <= 9; i++) printf "/{s}/{y}/%d/{d}/{slug} -> /{s}/{y}/0%d/{d}/{slug}\n", i, i
    for (i = 1; i <= 9; i++) printf "/{s}/{y}/{m}/%d/{slug} -> /{s}/{y}/{m}/0%d/{slug}\n", i, i
    printf "/{s}/%s/{slug}/ -> /{s}/%s/{slug}\n/{s}/%s/{slug} serve\n", p, p, p
  }' ;;

  # The last rule moves the section in front of the date, and loops since it lacks a `: year`.
  reordered) awk 'BEGIN { p = "{y}/{m}/{d}"
    for (i = 0; i < 45; i++) printf "/old-%d/%s/{slug} -> /sec-%d/%s/{slug}\n", i, p, i, p
    print "/{s: word}/{y: year}/{m}/{d}/{slug} serve"
    printf "/%s/{s}/{slug} -> /{s}/%s/{slug}\n", p, p
  }' ;;

  # Each retired edition or format needs a rule for each length of address.
  prefixes) awk 'BEGIN {
    n = split("amp mobile print wap text beta uk us au ca in nz asia europe africa", old)
    for (k = 1; k <= 6; k++) {
      p = p "/{p" k "}"
      for (i = 1; i <= n; i++) print "/" old[i] p " -> " p
      print p " serve"
    }
  }' ;;

  # These two are just the top of a site, and take the number of stories. A script adds the rest.
  renamed-stories) awk -v count="$2" 'BEGIN {
    for (i = 1; i <= count; i++) {
      printf "/news/%d/story-%d -> /news/%d/title-%d\n", 2000 + i % 20, i, 2000 + i % 20, i
    }
  }' ;;

  dated-stories) awk -v count="$2" 'BEGIN {
    for (i = 0; i < count; i++) {
      printf "/section-%d/%d/%02d/story-%d serve\n", i % 29, 2000 + i % 23, 1 + i % 11, i
    }
  }' ;;

  *) echo 'usage: sh test/sites.sh sections | mixed | padded | reordered | prefixes' >&2; exit 2 ;;
esac
