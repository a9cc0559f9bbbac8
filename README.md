# crashcut

Shrinks a file that crashes a reader, and keeps the crash the same.
