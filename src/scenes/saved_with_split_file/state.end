
641998677 10383 20 2 4792
