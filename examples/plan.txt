From Reykjavík to Hella by car, with daylight from 11:10 to 15:55

09:30-10:15  Drive road 36 to Þingvellir
10:15-11:10  Wait for daylight
11:10-12:40  Visit Þingvellir (outdoors, rated 8)
12:40-13:05  Drive road 365 to Laugarvatn
13:05-13:30  Drive road 37 to Geysir
13:30-14:20  Visit Geysir (outdoors, rated 7)
14:20-14:30  Drive road 35 to Gullfoss
14:30-15:20  Visit Gullfoss (outdoors, rated 9)
15:20-15:50  Drive road 30 to Flúðir
15:50-16:35  Drive road 30 to Hella
16:35-16:47  Drive road 1 to Hvolsvöllur
16:47-17:47  Visit Lava Centre (indoors, rated 5)
17:47-17:59  Drive road 1 to Hella
17:59        At the lodging in Hella, due by 19:00

Enjoyment with this plan: 29 (Þingvellir, Geysir, Gullfoss, Lava Centre)
With the old nearest-next planner: 12 (Reykjadalur, Kerið, Lava Centre)

Left out:
- Jökulsárlón (rated 10): even as the only stop, it would end 27 min after sunset, and you would reach the lodging 79 min late.
- Kerlingarfjöll (rated 8): every way there is closed to a car: road F35 between Gullfoss and Kerlingarfjöll.
- Secret Lagoon (rated 6): with the other stops in the same order, at best, after Gullfoss, it would end 70 min after sunset, and you would reach the lodging 14 min late.
- Reykjadalur (rated 4): with the other stops in the same order, at best, as the first stop, Gullfoss would end 200 min after sunset, and you would reach the lodging 174 min late.
- Kerið (rated 3): with the other stops in the same order, at best, after Gullfoss, it would end 60 min after sunset, and you would reach the lodging 4 min late.
