# Notes

## Open questions
- **Which build server?** SPEC.md names none. Its runs, attempts, parallel jobs and expiring reports
  are those of GitHub Actions, so the program reads that API, and JUnit XML in a run's artifacts.

## Rules that must always hold
1. A test is called flaky only if it both passed and failed on the same revision and platform.
2. A missing result never counts as a pass, whether the test was skipped or its report was late,
   expired or cut off.
3. A report that's carried over into a later attempt is counted once.
4. No test is blamed or cleared by a job whose whole machine failed.
5. Tests are never blamed for more rerun time than was spent, and the costliest is listed first.
6. If a part of the history couldn't be read, the output says so.
7. The token goes to the build server and nowhere else.
