# versions
Keeps thousands of branching versions of an array or a table as one real copy plus reversible
differences, and moves the real copy to whichever version is in use.
