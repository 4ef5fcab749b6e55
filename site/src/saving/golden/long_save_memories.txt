01 | fpcnft    53714f68
02 | fppcct    a5175ccb | fpppcn    6eeedc8a
03 | nppfct    a3871f02 | npcctf    c530ab3e | cncctf    9588934b
04 | ncnfcf    58a1ae4e | pnppcf    fbe266fc | ccppfn    07a332c1 | ccpnff    188962f3
05 | cfppnc    0b5d6846 | cfppcn    5a8e9eaa | cpnppc    272a62bc | pnppcc    8b9e24b9
06 | cpcptn    162e4a88 | npcftc    7a0b2c8f | cpcffc    b0b5c154 | ppcpff    4d411d7f
07 | pnpctcpn  c48cfe54 | ppnfctpn  d566c3bc | pfpcncpn  16bec95a | cfpctcpn  73f4f9a8
08 | cpfctpp   f9b9d93f | nppcftp   2d73c04d | ccpntfp   7837eaf3 | cnpcftp   de7a1c4e
09 | fcpnptc   f4517127 | pncfpcc   57130110 | cpnftcc   2104719c | fpccpnc   ac90a23c
10 | nfpftc    e4401436 | fnppct    65b29bce | pcpfcc    4c528a34 | ccpftp    49c70333
11 | fcnptp    089f5bb2 | nnpfct    f9883f02 | cnnpcp    8ab5d0d9 | cnnpcp    b8e5c2ed
12 | fcpncpnc  4cab4154 | pffpccnc  12680167 | cffpcpnc  e9585a1a | cnppcnnc  452b0a34
13 | nfcctpf   5b8fb0d2 | ppccpff   b841f8e2 | pfnccpf   c57e291b | cpcnntf   c2df30f8
14 | pcpnpp    454f2795 | cfpntp    96d792a2 | ppcfcf    d89722a1 | npcpcf    69347444
15 | cfcfnn    1fd66120 | nccnfp    b4cbf28e | ccfppp    6b738314 | ccpfpp    86dbd74d
16 | ccfpfn    a29cd763 | ccpffn    9c37ac1b | pccfpn    ba13a1ae | pfcpcp    9c1cb4a7
17 | ccpnft    439042c6 | cfcnpt    a53d1841 | ncfcpt    1c620f03 | ccpctp    7c1230c0
18 | fcnfncfcp ede87694 | nfpncpfcp 19ef5a7e | ncfnntfcp 57abdc9a | cpppfcfcp f165c259
19 | npcpft    25f5c9f7 | nfcctn    596cadb1 | cpfcnf    8e0cff49 | pcpfnf    99e68c9f
20 | pcpcfp    997bc697 | pfnftp    f152dea6 | fpnfnp    86d416d8 | nfppct    f6547989
21 | fcpfctfn  ecf36246 | cpccftfn  44c597d0 | fcpctnfn  4eed7f59 | ccncppfn  f3ea347c
22 | ppcnpffn  7661c233 | ppcftcfn  6626c5dd | fpccppfn  f71a2f66 | npcppffn  a80fa7c0
23 | cpnctc    44ce55e1 | ppfptc    9d9b8a10 | pfcnnc    daac073f | fpcnnc    b4d60ab8
24 | cpfcnt    b117c184 | fnpctf    016272a0 | pppcff    89d72297 | cppcpc    9e0ecff8
25 | ntcnfp    59502b21 | ccpctn    61cbc9f8 | pcncft    23695dce | fpcnpt    e5f0b0ce
26 | cnnttpcn  3bb981e7 | npncftcn  44286342 | ncpftpcn  523feb9a | nnpctpcn  07c62167
27 | ppncft    b619794d | pncctf    a2cd8a01 | pcnpct    1768f9f4 | pcfppc    be7c830c
28 | nfpnnt    d7567c4c | fpppnc    bc736bac | cfnpnt    c13d02f6 | ppfptc    3e0bb86f
29 | npcptc    dc221ed5 | cfnppf    6176bb78 | pcnftn    b1ab75e2 | npfppt    d1fb449e
30 | pfncfp    1c7d51a7 | nppctf    17cf9530 | nnpcft    bd1401a1 | nfpctf    16339116
31 | ppcnft    3596192f | cnpntc    8c69ce24 | ccpntf    6e0a4303 | cpfpct    ef12c65e
32 | tfpccntc  11eb10f8 | ncpnpntc  d689757a | ncnpfttc  6282aebd | fcpcpttc  dea04ab0
33 | tcppncf   7ebbf8a2 | pcppftf   27eb1a63 | pcpntcf   5b5400b0 | fcnntnf   9219b2a6
34 | pcfpnf    78d20044 | fcpttn    13da5ccc | ncfptf    109e7973 | ccnftn    f72b8159
35 | pctttc    9498ccf1 | ppcttn    322b38c8 | ppcnfc    cea085f6 | pccnct    0763f4da
36 | cppcpn    1ad529e4 | cppcft    190d01fe | ccpnct    dfda715f | nnnptn    38bb30bd
37 | fcnptp    8973afba | fpcptn    f20c1e88 | ccctct    68b6d6ec | cpcppt    89f3d46f
38 | pfptct    dcd5059c | pfcptn    06a5697c | cppntf    e8e881e1 | pctpcf    1bb7fbff
39 | cppncc    df6db994 | cppncc    b8dd027d | ppnctc    7bd35b5c | pnpctp    5bd7a245
40 | cppnctc   20a14bac | pcfntpc   96fb7d91 | ccpptcc   114639c5 | cnpffcc   a0679532
41 | pnfctt    a7e33bf0 | ncpptf    2342f74d | pcpcnt    f3a559ef | pcfctp    aa063e46
42 | nppntt    c87b216b | pfcpcf    4e620051 | pccpct    e9940239 | cpctfn    b96a4501
43 | cncpfp    bced767b | npfntc    a99c46a5 | ctppfc    fcdec8cc | npnfcc    632bc68f
44 | cnppcccc  bcd0ab23 | cfppcncc  5d84d2ca | cppnctcc  74682508 | nctpcncc  06a894b5
45 | pffptn    2378e61c | pcpnct    c71e06bf | pcpntn    fdae0dac | fcppct    e7256c40
46 | pccptcfct 11512bbd | pcnpccfct 571d954c | pnnptcfct a125ed8e | ftcptcfct 66bc85fe
47 | cncfnt    4993295a | cpnpnt    2ee2c668 | fppncf    0852d80f | cnfptn    c6a703ba
48 | cpnttfc   a37ca8f1 | ffpcpnc   873549eb | cnfctpc   b4b27fd1 | cfpctnc   4d0040ff
49 | fpnctp    dd629e1d | pfccnt    00ca717c | tpccpt    b07159a3 | fpncpf    56d1b311
50 | pccfpn    7461f65a | pnpfct    1a5140c4 | pcnctn    891c739c | nnpptc    e91229e1
51 | cpcftppc  41bc1669 | tpfctppc  59df5ed9 | tpnftfpc  395b9bfe | ppcntfpc  9a6b3675
52 | npcpttn   a824397c | pnfpntn   e7e1863e | ncpftpn   fe0ddc38 | pcffntn   88f968b3
53 | pcfntc    8596c743 | fppntc    459627c3 | pfnctc    c23aa863 | ppnctn    5ceb8a19
54 | fpnppc    47ac4e8b | pccptn    adaaa5cb | fccppt    70f91c23 | cpntpt    e4af1c76
55 | pcnpft    4555825e | cppnct    2f71e9a7 | nppcct    7b89d5a2 | cpcptf    b2e33475
56 | nftpcc    bf582ec3 | pfcptc    8a39fb52 | pcpncf    18546ded | fcpfct    437ab8cb
57 | nfpfct    b7e0608a | ncpptt    eddccfc3 | cccpnt    ed4ce12c | ccpftn    3d081e72
58 | nncptc    ffb1c2c4 | pnpfct    00c00aeb | ncpfpt    dd51a422 | npcpft    0b9f5f46
59 | tncpct    386d4347 | cpcftn    27f7b35f | cpcftn    838b6bdb | npccfp    7c4931c1
60 | nfc       b2abfac7 | pfp       0f6b6a75 | ncp       5acd05c3 | pcp       f65e8c12
