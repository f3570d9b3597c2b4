# Reviews

## 2027-01-07, of 7c00282, after the time limit was added
**No bug was found.** All of this was tried on the built program, with four cores.

- **Time limits.** 150 runs with `-l 1`, three at a time, with 1 to 4,097 trials, 1 to 256 throws and
  1 to 1,000 workers, took 1.00 to 1.13 s. Each had the file and lines of a run with that many
  generations, and flew its score again. 256 threads, one core, 3 million trials and a run that was
  paused past its limit all stopped properly, too.
- **Speed.** With no limit, six settings gave the output of the build from before the ticket, and
  were as fast within the noise. The three scripts in slow/ pass.
- **Scores.** For 200 champions of 2 to 256 throws, the mean, the range and "Take most care" agree
  with a separate working of NOTES.md's rules from single flights. 20,096 designs, with every corner
  of the ranges among them, were drawn and thrown 32 times each, with no panic or blow-up.
- **Saving.** Through links, into pipes, with odd names, with output closed or full, with the file or
  folder replaced during the run, and from eight runs at once. Each save was whole or exited with 3.
- **Reading.** A file cut at every byte, doubled, nested, at the size limit, with repeated members or
  with extreme numbers, and odd values on the command line. Each was read or refused as it should be.

### For the owner to decide
These look deliberate, but could hurt a user. The worst is first.

1. **A timed champion is easy to share wrongly.** `breed 2 -g 4294967295 -l 3` is headed
   "4,294,967,295 generations", though it finished 2,491. A friend needs that second number, and has
   to retype it, since `-g 2,491` is refused. Should `breed` print the command that breeds it again?
2. **A mistyped `--save` is only noticed at the end.** `breed 2 -g 4294967295 -l 5 -s nodir/x.json`
   used all of its time and then exited with 3. The printed design is rounded, so getting the file
   means breeding it all again. Should the folder be checked first?
3. **`fly` doesn't check the seed.** Change seed 2's file to say 39, and `fly` prints "Seed 39" and
   "That matches its recorded score." Should it say that only the score was checked?
4. **A big first generation can dwarf the limit,** as the ticket allows. Too many workers do it as
   well as too many flights: `breed 2 -t 100000 -w 100000 -l 1` took 36 s for one generation, and
   without `-w` it finished 17 in 1.06 s. Should `--workers` have a ceiling?
5. **The time step can decide a close contest.** With `-g 3000`, seed 39 beats seed 22 by 75.462 m to
   75.136 m. In steps of 0.5 ms it loses, by 74.667 m to 74.713 m. NOTES.md allows this, and a finer
   step would change every champion.
