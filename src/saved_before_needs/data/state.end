
1546847982 9952 23 2 4893
