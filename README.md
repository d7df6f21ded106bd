# breaker
A circuit breaker, which stops a program from calling something that keeps failing.
