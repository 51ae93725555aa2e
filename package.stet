stet 55 sha384:26ddffcae810c9e652173bd82c143449b901fbec22662ef3d37be99e9c436ea6b13803723d2f2c6d0cbd96cded67af8a

// A ship may be someone else's download, so nothing outside its folder can be read.
limits src/main.stet
  may read $1
  only src/ship_folder may use files
