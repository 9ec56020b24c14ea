
3340604936 10420 15 2 5542
