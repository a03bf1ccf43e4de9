stet 56 sha384:658c0ceddce032c2ec93ad0d6c2df790ca35b82e3f3ce2910de0543e517042ed50e513aa28f6096ac7d51be6bb79e9c1

// The sites that the page may load from or send to. It checks each address against this as it runs (stet doc NEEDS, Pages).
limits site
  may connect to self
  // An unread stone keeps its secret: only the game holds one, and it asks only through a notebook.
  only site/src/game may use site/src/stones/gallery.stet, site/src/stones/quarry.stet
  only site/src/rules/notebook may use site/src/rules/stone.Stone.says_yes
  only site/src/rules/notebook may use site/src/rules/stone.Stone.reads_as
  only site/src/rules/notebook may use site/src/rules/stone.Stone.word_missing_from
  // No view reaches the saved notes, so it can change them only by one of the game's moves.
  only site/src/game, site/src/address may use site/src/saving.stet
  only site/src/game may use site/src/saving.change

ui site/
