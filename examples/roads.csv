road,from,to,minutes,closed_to
36,Reykjavík,Þingvellir,45,
435,Reykjavík,Þingvellir,40,all
365,Þingvellir,Laugarvatn,25,
37,Laugarvatn,Geysir,25,
35,Geysir,Gullfoss,10,
F35,Gullfoss,Kerlingarfjöll,90,car camper bus
35,Geysir,Reykholt,20,
35,Reykholt,Kerið,25,
35,Kerið,Selfoss,15,
30,Gullfoss,Flúðir,30,
30,Flúðir,Hella,45,
359,Reykholt,Flúðir,10,
1,Reykjavík,Hveragerði,40,
1,Hveragerði,Selfoss,15,
1,Selfoss,Hella,30,
1,Hella,Hvolsvöllur,12,
1,Hvolsvöllur,Seljalandsfoss,20,
1,Seljalandsfoss,Skógafoss,25,
1,Skógafoss,Vík,30,
1,Vík,Jökulsárlón,150,
