
118854402 5713 27 2 1960
