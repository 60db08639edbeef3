stet 55 sha384:26ddffcae810c9e652173bd82c143449b901fbec22662ef3d37be99e9c436ea6b13803723d2f2c6d0cbd96cded67af8a

// All that this program may access. If its code needs more, stet check says what to add.
// A backup is beside an argument, in any folder, so it needs `/`. Unlike `anything`, that doesn't let
// an output be a device such as a disk. The claims in src/main.stet and src/storing.stet say which
// files are written.
limits src/main.stet
  may edit args, /
