stet 55 sha384:26ddffcae810c9e652173bd82c143449b901fbec22662ef3d37be99e9c436ea6b13803723d2f2c6d0cbd96cded67af8a

// All that this program may access: the station's folder, and files on its command line.
limits src/main.stet
  may read args
  may edit $1
  only src/store/journal may use files except files.read

// The layers. The command uses the scheduler and the store, and the scheduler uses the store.
folder src/store trusted
folder src/scheduler trusted
folder src/command trusted
