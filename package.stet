stet 55 sha384:26ddffcae810c9e652173bd82c143449b901fbec22662ef3d37be99e9c436ea6b13803723d2f2c6d0cbd96cded67af8a

// All that this program may access. If its code needs more, stet check says what to add.
limits src/main.stet
  // A link in DATA may lead anywhere, and has to be followed to tell whether it leads to anything.
  may read anything
  may edit $2
  // readlink gives the path that a locked file had before it was removed.
  may run /proc/self/exe watchdog *, readlink -q -z -- *
  only src/links may use system.any_path
  only src/removed may use system.Path.any_links
