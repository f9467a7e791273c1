stet 55 sha384:26ddffcae810c9e652173bd82c143449b901fbec22662ef3d37be99e9c436ea6b13803723d2f2c6d0cbd96cded67af8a

// All that this program may access. If its code needs more, stet check says what to add.
limits src/main.stet
  may read args
  may edit $--save

  // The prober reaches a card through its port alone, and never sees how it's simulated.
  only src/probe may use src/card.Card.read, src/card.Card.write
  only src/main, src/card_file, src/sim/ may use src/sim/
  only src/main may use src/card_file.stet, files
