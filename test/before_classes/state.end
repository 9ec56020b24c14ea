
2196330887 31617 53 2 5197
