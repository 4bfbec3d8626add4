stet 55 sha384:26ddffcae810c9e652173bd82c143449b901fbec22662ef3d37be99e9c436ea6b13803723d2f2c6d0cbd96cded67af8a

// All that this program may access. If its code needs more, stet check says what to add.
limits src/main.stet
  // Screens go beside --out, and a limit can't name an option's folder. Claims in src/main.stet
  // narrow the ways in which a file is saved.
  may edit anything
  only src/output, src/file_set may use files except files.read
