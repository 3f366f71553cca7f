1	snp1	0	1000000	A	G
1	snp2	0	2000000	A	G
1	snp3	0	3000000	A	G
1	snp4	0	4000000	A	G
1	snp5	0	5000000	A	G
2	snp6	0	1000000	A	G
2	snp7	0	2000000	A	G
2	snp8	0	3000000	A	G
2	snp9	0	4000000	A	G
2	snp10	0	5000000	A	G
3	snp11	0	1000000	A	G
3	snp12	0	2000000	A	G
3	snp13	0	3000000	A	G
3	snp14	0	4000000	A	G
3	snp15	0	5000000	A	G
4	snp16	0	1000000	A	G
4	snp17	0	2000000	A	G
4	snp18	0	3000000	A	G
4	snp19	0	4000000	A	G
4	snp20	0	5000000	A	G
5	snp21	0	1000000	A	G
5	snp22	0	2000000	A	G
5	snp23	0	3000000	A	G
5	snp24	0	4000000	A	G
5	snp25	0	5000000	A	G
6	snp26	0	1000000	A	G
6	snp27	0	2000000	A	G
6	snp28	0	3000000	A	G
6	snp29	0	4000000	A	G
6	snp30	0	5000000	A	G
7	snp31	0	1000000	A	G
7	snp32	0	2000000	A	G
7	snp33	0	3000000	A	G
7	snp34	0	4000000	A	G
7	snp35	0	5000000	A	G
8	snp36	0	1000000	A	G
8	snp37	0	2000000	A	G
8	snp38	0	3000000	A	G
8	snp39	0	4000000	A	G
8	snp40	0	5000000	A	G
9	snp41	0	1000000	A	G
9	snp42	0	2000000	A	G
9	snp43	0	3000000	A	G
9	snp44	0	4000000	A	G
9	snp45	0	5000000	A	G
10	snp46	0	1000000	A	G
10	snp47	0	2000000	A	G
10	snp48	0	3000000	A	G
10	snp49	0	4000000	A	G
10	snp50	0	5000000	A	G
11	snp51	0	1000000	A	G
11	snp52	0	2000000	A	G
11	snp53	0	3000000	A	G
11	snp54	0	4000000	A	G
11	snp55	0	5000000	A	G
12	snp56	0	1000000	A	G
12	snp57	0	2000000	A	G
12	snp58	0	3000000	A	G
12	snp59	0	4000000	A	G
12	snp60	0	5000000	A	G
13	snp61	0	1000000	A	G
13	snp62	0	2000000	A	G
13	snp63	0	3000000	A	G
13	snp64	0	4000000	A	G
13	snp65	0	5000000	A	G
14	snp66	0	1000000	A	G
14	snp67	0	2000000	A	G
14	snp68	0	3000000	A	G
14	snp69	0	4000000	A	G
14	snp70	0	5000000	A	G
15	snp71	0	1000000	A	G
15	snp72	0	2000000	A	G
15	snp73	0	3000000	A	G
15	snp74	0	4000000	A	G
15	snp75	0	5000000	A	G
16	snp76	0	1000000	A	G
16	snp77	0	2000000	A	G
16	snp78	0	3000000	A	G
16	snp79	0	4000000	A	G
16	snp80	0	5000000	A	G
17	snp81	0	1000000	A	G
17	snp82	0	2000000	A	G
17	snp83	0	3000000	A	G
17	snp84	0	4000000	A	G
17	snp85	0	5000000	A	G
18	snp86	0	1000000	A	G
18	snp87	0	2000000	A	G
18	snp88	0	3000000	A	G
18	snp89	0	4000000	A	G
18	snp90	0	5000000	A	G
19	snp91	0	1000000	A	G
19	snp92	0	2000000	A	G
19	snp93	0	3000000	A	G
19	snp94	0	4000000	A	G
19	snp95	0	5000000	A	G
20	snp96	0	1000000	A	G
20	snp97	0	2000000	A	G
20	snp98	0	3000000	A	G
20	snp99	0	4000000	A	G
20	snp100	0	5000000	A	G
21	snp101	0	1000000	A	G
21	snp102	0	2000000	A	G
21	snp103	0	3000000	A	G
21	snp104	0	4000000	A	G
21	snp105	0	5000000	A	G
22	snp106	0	1000000	A	G
22	snp107	0	2000000	A	G
22	snp108	0	3000000	A	G
22	snp109	0	4000000	A	G
22	snp110	0	5000000	A	G
23	snp111	0	1000000	A	G
23	snp112	0	2000000	A	G
23	snp113	0	3000000	A	G
23	snp114	0	4000000	A	G
23	snp115	0	5000000	A	G
24	snp116	0	1000000	A	G
24	snp117	0	2000000	A	G
24	snp118	0	3000000	A	G
24	snp119	0	4000000	A	G
24	snp120	0	5000000	A	G
