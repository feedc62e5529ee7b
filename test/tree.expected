flood: about 40.13% (401337478700343626811340707247651572882048028125947022901331346032178193951729777090695178491656259117395487094460728979519857987399450553473139544824576196935051144195150112917344632375370972663468035587707034033633865093670465877433424229939039296671846207757185069684851855931360402600250536060999/1000000000000000000000000000000000000000000000000000000000000000000000000000000000000000000000000000000000000000000000000000000000000000000000000000000000000000000000000000000000000000000000000000000000000000000000000000000000000000000000000000000000000000000000000000000000000000000000000000000000000)
  Leading explanations
    1. open(1, 0), rain(1)
       chance:     0.9% (9/1000)
  Facts that matter most
    1. rain(1)
       with it:    90% (9/10)
       without it: about 39.63% (3963004835357006331427683911592440130121697253797444675771023697294729231835654314047426045370265243610055425196573019995150080680802530843163025705298749463990415597930809221387319518943141138014828642300071050844786516097681473509428527575141811077493396037951364340251028847791519218184348849101/10000000000000000000000000000000000000000000000000000000000000000000000000000000000000000000000000000000000000000000000000000000000000000000000000000000000000000000000000000000000000000000000000000000000000000000000000000000000000000000000000000000000000000000000000000000000000000000000000000000000)
    2. open(1, 0)
       with it:    about 44.59% (44593053188927069645704523027516841431338669791771891433481260670242021550192197454521686499072917679710609677162303219946650887488827839274793282758286244103894571577238901435260514708374552518163115065300781559292651677074496208603713803326559921852427356417465007742761317325706711400027837340111/100000000000000000000000000000000000000000000000000000000000000000000000000000000000000000000000000000000000000000000000000000000000000000000000000000000000000000000000000000000000000000000000000000000000000000000000000000000000000000000000000000000000000000000000000000000000000000000000000000000000)
       without it: 0% (0)
    3. rain(3)
       with it:    about 83.77% (8376603143698247510235555214753896950831933157593319955485893316577692169679056313746089393169112639179323587034910318232236718967786578163456568023950896320771680402793135094275131685571546239/10000000000000000000000000000000000000000000000000000000000000000000000000000000000000000000000000000000000000000000000000000000000000000000000000000000000000000000000000000000000000000000000000)
       without it: about 39.69% (3969301773299448275768738909423208847790061565336906090362075279955560624061118391686354435338254004830466298054806249103915366347794585609188716937380053541558378422145019978010803037270701277014828642300071050844786516097681473509428527575141811077493396037951364340251028847791519218184348849101/10000000000000000000000000000000000000000000000000000000000000000000000000000000000000000000000000000000000000000000000000000000000000000000000000000000000000000000000000000000000000000000000000000000000000000000000000000000000000000000000000000000000000000000000000000000000000000000000000000000000)
