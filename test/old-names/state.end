
3545434983 22596 61 2 4190
