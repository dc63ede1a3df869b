
2962919910 26751 39 2 6151
