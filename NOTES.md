# Notes

## Open questions
None.

## Rules that must always hold
1. My friend gets my champion, to the last bit, from my seed and settings, throws included, with any
   number of workers. That includes later versions, so the physics, the slips, the search and the
   order of their arithmetic are fixed. So pasting a command that `breed` prints, or that `fly`
   prints for a file that nobody has changed, breeds that very champion.
2. The workers' copies of the design agree after every generation. Who finishes first never changes
   the ranking, even when scores tie or flights blow up.
3. A flight that blew up never beats one that landed. A design has blown up if any of its throws did.
4. Flying my saved champion again gives its recorded score, whichever version saved it.
5. The champion earned its score: that counts each of its throws exactly once, no design of the run
   scored more, and it didn't get there on energy that the simulation's errors made up.
6. A hundred thousand flights take seconds, and more cores shorten the wait, up to one for every 32
   flights in a generation. A flight costs about the same with any number of throws, and memory
   doesn't grow with trials times throws.
7. A time limit only decides how many generations are bred. A run never stops for time before its
   limit, and ends soon after it. Every worker stops after the same whole generation, and the first
   is always finished. If N were finished, the champion and its file are those of `--generations N`.
   If all were, the output is the same as with no limit, too.
8. Looking ahead at `--save` never harms an old file, and never refuses a save that would have worked.

## Other rules
Scores:
- Distance is the contest. A design's score, the ancestor's too, is the mean of its throws in whole
  millimetres, rounded down, so -660.3 becomes -661. A plane that lands behind the thrower has a
  negative distance.
- In throw k, counting from 0, a feature slips by reach * (((k * stride + 128) mod 257) - 128) / 128,
  and stops at the end of its range. The reaches and strides are in src/design.stet.
- A flight has blown up if it gains more energy than would lift it a millimetre, stops being a
  number, is still up after two minutes, or lands an impossible 2,147 km away or more. The search
  learns nothing from it.
- Equal scores rank by trial number, lowest first, and so do flights that blew up. The champion is
  the best design of any generation, without slips, and keeps its title in a tie.

Breeding:
- A seed is a whole number from 0 to 2^64 - 1. It chooses the ancestor, which is generation 0, as
  well as every perturbation. Generations and trials each go from 1 to 2^32 - 1, whether or not the
  computer can bear them.
- If there are more workers than cores, they take turns on the cores' threads, and each still has
  its own copy. The first that's ready for a generation starts it for everyone, unless the time limit
  has been reached.

What's printed:
- Standard output only depends on the workers or the clock through the number of generations that
  fit in a time limit. `breed`'s heading comes first, so it has the number that was asked for.
- The count in "Time ran out" has commas, as the heading's does: "after 1,234 generations". A printed
  command has none, and always has just `-g`, `-t` and `-n`, in that order.
- "Take most care" names the worst of twenty flights, which move each slipping feature alone, down
  and then up by its whole reach, kept in range. A blow-up is worst, and a tie goes to the earliest.
- `fly --throws` changes neither the check nor the exit code, and adds nothing after a mismatch.
  After a match's command it adds its "Over" line, even for the file's own number, and "Take most
  care" unless that's been shown.

Files:
- Looking ahead at `--save` also refuses a read-only file, a link that can't be followed and a name
  that can't be a file's, such as "new/". It lets a full, busy or failing disk pass, since that may
  be over by the end, and it doesn't open a pipe or a device.
- Lost output doesn't stop a save. If the output's reader leaves, `breed --save` finishes and saves
  before it exits, while a plain `breed` exits at its next line. A failed save's exit code comes
  before lost output's.
- A file only has "throws" if there were several, and one without it means 1. A distance of null
  means that a throw blew up.
- `fly` refuses a file that's over 1 MB, lacks any other member, has "throws" out of range or null,
  or has a champion that was born after its last generation. It also refuses a design that has an
  unknown feature, one out of range or a fraction of a nose fold.
