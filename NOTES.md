# Notes

## Open questions
- SPEC.md doesn't say what makes a plane good. Here it's the distance of one throw in still air.
- SPEC.md doesn't say which design is the champion. Here it's the best that flew in any generation,
  and not the last generation's average.
- Should a score have to survive a finer time step? Some champions owe up to 5% of their distance to
  the step's error, without gaining energy (README.md). They count here, since a finer step or a
  second check would change the champions of seeds that people have shared.
- Should `fly` check that the file's seed really breeds its design? Here it only checks the score,
  so a file with an edited seed is accepted, and that seed is printed. Checking would take as long
  as breeding.
- Should trials and workers have lower limits? Here `-t` can ask for more memory than the computer
  has, and since every worker does all of the sums, `-g 1 -t 100000 -w 100000` takes 47 s. A limit
  would also refuse runs that a larger computer could make.

## Rules that must always hold
1. My friend gets my champion, to the last bit, from my seed and settings, with any number of workers.
   That includes later versions, so the physics, the search and the order of their arithmetic are fixed.
2. The workers' copies of the design agree after every generation.
3. Who finishes first never changes the ranking, even when scores tie or flights blow up.
4. A flight that blew up never beats one that landed.
5. Flying my saved champion again gives its recorded score.
6. The champion earned its score: no flight of the run went farther, and it didn't get there on
   energy that the simulation's errors made up.
7. A hundred thousand flights take seconds, and more cores shorten the wait.

## Other rules
- A seed is a whole number from 0 to 2^64 - 1. It chooses the ancestor, which is generation 0, as
  well as every perturbation. Generations and trials each go from 1 to 2^32 - 1.
- Equal scores rank by trial number, lowest first, and so do flights that blew up. A champion keeps
  its title in a tie.
- A plane that lands behind the thrower has a negative distance, which still beats blowing up.
- A flight has blown up if it gains more energy than would lift it a millimetre, stops being a
  number, is still up after two minutes, or lands an impossible 2,147 km away or more. The search
  learns nothing from it.
- There are never more workers than trials. If there are more workers than cores, they take turns
  on the cores' threads, and each still has its own copy.
- Standard output never depends on the workers or the clock. Their number and the time taken go to
  standard error.
- The champion is printed before it's saved, so a failed save still shows it.
- Lost output doesn't stop a save. If the output's reader leaves, as `head` does, `breed --save`
  finishes, saves and exits with 141, while a plain `breed` exits with 141 at its next line. Output
  that's lost another way, as on a full disk, exits with 101. A failed save's 3 comes before either.
- `fly` refuses a file that's over 1 MB or lacks any member, and a design that has an unknown feature
  or one out of range. A distance of null means that the flight blew up.
