# A proposal for harbor.map. Route 1 goes to the beach instead of the pier, and route X is dropped.
title Harbor Lines to the Beach
station mill   0 0 Old Mill
station market 2 0 Market
station beach  7 0 Beach
corridor mill beach
route 1 #e4002b mill market beach
