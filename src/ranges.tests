expect list_of(:batch, [4]) == "batch 5"
expect list_of(:batch, [0, 1, 2, 4, 6, 7]) == "batches 1-3 5 7-8"
expect list_of(:pool, [1]) == "pool 2"
expect list_of(:pool, [1, 3, 4]) == "pools 2 4-5"
