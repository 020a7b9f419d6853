stet 55 sha384:26ddffcae810c9e652173bd82c143449b901fbec22662ef3d37be99e9c436ea6b13803723d2f2c6d0cbd96cded67af8a

// It loads and saves whichever files the user names, and keeps a history.
limits src/main.stet
  may read anything
  may edit anything
  only src/links, src/names, src/source may use system.any_path
  only src/saving, src/session may use src/names.FileName.path
