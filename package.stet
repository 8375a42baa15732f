stet 56 sha384:658c0ceddce032c2ec93ad0d6c2df790ca35b82e3f3ce2910de0543e517042ed50e513aa28f6096ac7d51be6bb79e9c1

// The sites that the page may load from or send to. It checks each address against this as it runs (stet doc NEEDS, Pages).
limits site
  may connect to self

  // The views reach what's saved, and the shared strip, only through the player's own moves.
  only site/src/game, site/src/tabs may use site/src/saves.stet
  only site/src/game may use site/src/tabs.stet
  only site/src/saves may use site/src/game.follow_strip
  only site/src/timers may use site/src/game.study_until, site/src/game.sit_down

ui site/
