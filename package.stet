stet 55 sha384:26ddffcae810c9e652173bd82c143449b901fbec22662ef3d37be99e9c436ea6b13803723d2f2c6d0cbd96cded67af8a

// All that this program may access. If its code needs more, stet check says what to add.
//
// Every build warns that a path "would be denied" (over-limits). That's a false alarm, so don't add
// to the limits for it. The path is that of a save's hidden draft, which `is_draft_of` in
// src/output.stet looks at. Check only sees a name beside --out, but at run time `may edit $--out`
// covers that file's drafts too. test/run.sh shows that, by running the built program on one.
limits src/main.stet
  may read args
  may edit $--out
