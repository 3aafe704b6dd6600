expect running_gaps([]) == [0]
expect running_gaps([20, 30, 10]) == [0, 20, 30, 30]
expect running_gaps([-2, -7, -3]) == [0, -2, -7, -7]
expect running_gaps([20, -15, 12]) == [0, 20, 5, 5]
expect running_gaps([-4, 0, 4]) == [0, -4, -4, 0]
expect running_gaps([-2_147_483_648, 2_147_483_647]) == [0, -2_147_483_648, -1]
