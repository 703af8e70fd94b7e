stet 56 sha384:658c0ceddce032c2ec93ad0d6c2df790ca35b82e3f3ce2910de0543e517042ed50e513aa28f6096ac7d51be6bb79e9c1

// The sites that the page may load from or send to. It checks each address against this as it runs (stet doc NEEDS, Pages).
limits site
  may connect to self
  // The proofs would still pass if a rule read a var, such as a held key. So only the page's own
  // modules may use those that have vars.
  only site/src/app, site/src/ringside, site/src/views/ may use site/src/controls.stet
  only site/src/app, site/src/commands, site/src/replay, site/src/sound, site/src/views/ may use site/src/ringside.stet
  only site/src/app, site/src/commands, site/src/ringside, site/src/views/ may use site/src/season.stet
  only site/src/commands, site/src/ringside, site/src/views/ may use site/src/replay.stet
  only site/src/commands, site/src/views/ may use site/src/sound.stet
  only site/src/app, site/src/views/ may use site/src/commands.stet, site/src/views/

ui site/
