# Reviews

## 2027-01-07, of 7c00282, after the time limit was added
**No bug was found.** All of this was tried on the built program, with four cores.

- **Time limits.** 150 runs with `-l 1`, three at a time, with 1 to 4,097 trials, 1 to 256 throws and
  1 to 1,000 workers, took 1.00 to 1.13 s. Each had the file and lines of a run with that many
  generations, and flew its score again. 256 threads, one core, 3 million trials and a run that was
  paused past its limit all stopped properly, too.
- **Speed.** With no limit, six settings gave the output of the build from before the ticket, and
  were as fast within the noise. The three scripts in slow/ pass.
- **Scores.** For 200 champions of 2 to 256 throws, the mean, the range and "Take most care" agree
  with a separate working of NOTES.md's rules from single flights. 20,096 designs, with every corner
  of the ranges among them, were drawn and thrown 32 times each, with no panic or blow-up.
- **Saving.** Through links, into pipes, with odd names, with output closed or full, with the file or
  folder replaced during the run, and from eight runs at once. Each save was whole or exited with 3.
- **Reading.** A file cut at every byte, doubled, nested, at the size limit, with repeated members or
  with extreme numbers, and odd values on the command line. Each was read or refused as it should be.

### For the owner to decide
These look deliberate, but could hurt a user. The worst is first.

1. **A timed champion is easy to share wrongly.** `breed 2 -g 4294967295 -l 3` is headed
   "4,294,967,295 generations", though it finished 2,491. A friend needs that second number, and has
   to retype it, since `-g 2,491` is refused. Should `breed` print the command that breeds it again?
2. **A mistyped `--save` is only noticed at the end.** `breed 2 -g 4294967295 -l 5 -s nodir/x.json`
   used all of its time and then exited with 3. The printed design is rounded, so getting the file
   means breeding it all again. Should the folder be checked first?
3. **`fly` doesn't check the seed.** Change seed 2's file to say 39, and `fly` prints "Seed 39" and
   "That matches its recorded score." Should it say that only the score was checked?
4. **A big first generation can dwarf the limit,** as the ticket allows. Too many workers do it as
   well as too many flights: `breed 2 -t 100000 -w 100000 -l 1` took 36 s for one generation, and
   without `-w` it finished 17 in 1.06 s. Should `--workers` have a ceiling?
5. **The time step can decide a close contest.** With `-g 3000`, seed 39 beats seed 22 by 75.462 m to
   75.136 m. In steps of 0.5 ms it loses, by 74.667 m to 74.713 m. NOTES.md allows this, and a finer
   step would change every champion.

## 2027-01-07, of cfff1cd, looking where the review above didn't
**No bug was found.** This was tried on the built program, with four cores, except where it says
"the model". That's a scratch copy of the physics in C, in 64-bit floats, with the formulas of src/.

- **Other computers.** Four settings saved the same bytes through the AVX-512 code, the AVX2 code and
  the code for older processors, chosen in a debugger. The last is 4 to 9 times slower. The
  development build agrees too. ARM is still untried: this toolchain lacks its runtime. The program
  doesn't build for Wasm or JavaScript.
- **Threads.** 2,528 random settings, many at the edge of a vector or a batch, gave the same output
  and file with one worker as with several, told of up to 64 cores. Each flew its score again.
- **Long runs.** 24 runs of 25 s, with up to a million generations, didn't stall or panic.
- **Many seeds.** Seeds 1 to 2,000 bred 2,000 different champions, each printed with its file's hash
  and distance. The model flies them all within 0.15 m of their scores, and gives README.md's figures
  for a finer step. It found no blow-up in 7 million designs, half of them chosen to gain energy.
- **Surroundings.** Eight signals, a terminal that goes away, a stalled or non-blocking pipe, a lost
  standard error, and low limits on stack, memory and file size. No old save was damaged, and lost
  output never cost a save. Memory is 48 bytes a trial at 4 million trials, as README.md says.
- **Files that have been passed around.** CR LF, a byte order mark and sorted members are read.
  UTF-16 is refused, and terminal escapes in a feature's name are shown harmlessly.

### For the owner to decide
The five above still stand. These look deliberate too, and the worst is first.

6. **A long time limit is mostly wasted.** README.md says to raise `--generations` to use all of the
   time, but the search stops improving early: by generation 2,705 in all 24 long runs.
   `breed 2 -g 4294967295 -l 30` finished 22,892 generations, and its champion was born in 1,368,
   about 2 s in. A poor start stays poor, too: 58 of the 2,000 seeds end under 60 m, and seed 66 only
   gets from 46.2 m to 47.6 m with `-g 3000`. Should README.md say to spend time on more seeds?
7. **The time step wins README.md's own challenge** (more on 5). With the defaults, the only seed up to
   2,000 that beats 39 by more than a millimetre is 1643, by 75.067 m to 75.014 m. In the model's steps
   of 0.5 ms it loses, by 72.5 m to 75.1 m. The largest error is seed 841's: 62.056 m becomes 56.3 m.
8. **Ctrl-C still loses the champion,** with `--time-limit` and `--save` as without, and so does a
   hang-up. The ticket only asked for a limit. The seed and the last progress line can breed that much
   again. Should an interrupt end the run as the limit does?
9. **A large seed can change unnoticed** (more on 3). Pass the file of seed 12345678901234567891
   through `jq .` or JavaScript, and it says 12345678901234567000. `fly` shows that seed, and says
   that it matches. Any seed over 2^53 is at risk.
10. **Few trials are slower on several cores of a busy computer.** Beside one busy program,
    `breed 2 -t 16 -g 3000` took 2.5 s with four workers, and 0.5 s with one. README.md only says
    that more cores don't help there. Should so few flights get one worker by default?
11. **Too many trials aren't refused.** `-t 4294967295` would need about 200 GB, whatever the time
    limit. Under a cap of 4 GB it stopped with a stack trace and 102, an exit code that README.md
    doesn't give. I didn't try it without a cap.
12. **A champion can't simply be piped.** `breed 2 -s /dev/stdout | aeroplane fly /dev/stdin` is
    refused, since the picture comes before the JSON, and `-` isn't accepted. `-s >(…)` works.
