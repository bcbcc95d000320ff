
2839757336 11971 22 2 4886
