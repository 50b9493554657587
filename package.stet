stet 55 sha384:26ddffcae810c9e652173bd82c143449b901fbec22662ef3d37be99e9c436ea6b13803723d2f2c6d0cbd96cded67af8a

// All that this program may access. If its code needs more, stet check says what to add.
limits src/main.stet
  // Under any narrower line, the runtime makes each rename on the main thread, so a mount that hung
  // in one would stop the watcher. The paths themselves keep it inside OFFICE and BRANCHES.
  may edit anything
  only src/office, src/archive, src/intake, src/branch, src/wakeups may use files
