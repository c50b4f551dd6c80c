stet 55 sha384:26ddffcae810c9e652173bd82c143449b901fbec22662ef3d37be99e9c436ea6b13803723d2f2c6d0cbd96cded67af8a

// All that this program may access. If its code needs more, stet check says what to add.
limits src/main.stet
  may connect to $--socket, $HOLDS_SOCKET
  may listen on $--socket, $HOLDS_SOCKET
  may read $--socket, $BACKUP_SENT, /proc/*/stat, /proc/*/cmdline, /proc/*/task
  may edit $--data
  may run anything
  only src/step may use exec.any_program
  only src/step, src/messages may use programs
  only src/board may use shared_state.change
  only src/storage may use src/board.Board.mark_saved
