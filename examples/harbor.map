# Comments have a line to themselves.
title Harbor Lines
station mill   0 0 Old Mill
station market 2 0 Market
point   corner 4 0
station pier   6 2 The Pier
corridor mill corner pier
route 1 #e4002b mill market corner pier
route X #0072ce mill (market) corner pier
