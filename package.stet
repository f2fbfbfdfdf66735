stet 55 sha384:26ddffcae810c9e652173bd82c143449b901fbec22662ef3d37be99e9c436ea6b13803723d2f2c6d0cbd96cded67af8a

// All that this program may access. If its code needs more, stet check says what to add.
limits src/main.stet
  // It follows the links in /proc/PID/fd, to see which file each one leads to.
  may read anything
  only src/procfs may use system.any_path
  may run /proc/self/exe --guard *
  only src/brakes, src/guard may use ProcessControl
  // A file's lock is an abstract socket that's named for its inode, so no list can cover them.
  may listen on anything
  only src/watched may use network, net.any_named_socket
