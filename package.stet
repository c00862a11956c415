stet 55 sha384:26ddffcae810c9e652173bd82c143449b901fbec22662ef3d37be99e9c436ea6b13803723d2f2c6d0cbd96cded67af8a

// All that this program may access. If its code needs more, stet check says what to add.
limits src/main.stet
  may run nothing
  may read $--book
  // Only the simulation hands out keys, and an honest bank signs through its notary alone.
  only src/simulation may use src/signing.issue_key
  only src/notary, src/cheat may use src/signing.SigningKey.sign
  // Only src/investors signs for an investor. This doesn't stop a bank's code from asking it to, so
  // that no bank does is only tested.
  only src/investors may use src/instruction.sign
