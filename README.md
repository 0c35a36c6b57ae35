# linecode
Compiles run-length limits into a finite-state encoder and a sliding-block decoder.
