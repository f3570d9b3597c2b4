# Notes

## Open questions
- SPEC.md doesn't say what makes a plane good. Here it's the distance of one throw in still air.
- SPEC.md doesn't say which design is the champion. Here it's the best that flew in any generation,
  and not the last generation's average.

## Rules that must always hold
1. My friend gets my champion, to the last bit, from my seed and settings, with any number of workers.
2. The workers' copies of the design agree after every generation.
3. Who finishes first never changes the ranking, even when scores tie or flights blow up.
4. A flight that blew up never beats one that landed.
5. Flying my saved champion again gives its recorded score.
6. The champion earned its score: no flight of the run went farther, and it didn't get there on
   energy that the simulation's errors made up.
7. A hundred thousand flights take seconds, and more cores shorten the wait.
