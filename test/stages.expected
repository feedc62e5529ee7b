flooded(d99): about 0.0001595% (16361237745800782169769266462542806910279091703508168794789973080367481133282146568157646313494081668284940086014263247869525952135547472984067725199719268093701050881273587157349622128579094027278171874557675680858864976871578552761743077359698770577619733805172932056213157210528625204853802029875890110241131452008924393939983710272942834648457363706502673725472886675539876091965565276384506340107908663612087930508112423307069193742742200547743183108927951273/10257039595657543168405467781667539384216070175170898437500000000000000000000000000000000000000000000000000000000000000000000000000000000000000000000000000000000000000000000000000000000000000000000000000000000000000000000000000000000000000000000000000000000000000000000000000000000000000000000000000000000000000000000000000000000000000000000000000000000000000000000000000000000000000000000000000000000000000000000000000000000000000000000000000000000000000000000000000000)
  Leading explanations
    1. generator_fails(s0), generator_fails(s1), generator_fails(s2), generator_fails(s3), generator_fails(s4), grid_down, stage(l1)
       chance:     about 0.0000829% (50193/60546875000)
    2. generator_fails(s0), generator_fails(s1), generator_fails(s2), generator_fails(s3), generator_fails(s4), grid_down, stage(l2)
       chance:     about 0.00004145% (50193/121093750000)
    3. generator_fails(s0), generator_fails(s1), generator_fails(s2), generator_fails(s3), generator_fails(s4), grid_down, stage(l3)
       chance:     about 0.00002072% (50193/242187500000)
  Facts that matter most
    1. grid_down
       with it:    about 0.005317% (87259827769698057955910716723082514310203991410461437560159506221738110049878132078092528298785267183605108495847443315227188852763960462930020422913186774820882305298237005523226074514261823818815122547003705361727510102315360499842087313786875900078503498057457923180919625594674743813139779255899659811573514159027833924531547753645817279898725502689778498219957598054518079659150548157906221097779982718380944780444000229307158427461184875200571/1641126335305206906944874845066806301474571228027343750000000000000000000000000000000000000000000000000000000000000000000000000000000000000000000000000000000000000000000000000000000000000000000000000000000000000000000000000000000000000000000000000000000000000000000000000000000000000000000000000000000000000000000000000000000000000000000000000000000000000000000000000000000000000000000000000000000000000000000000000000000000000000000000000000000000000000)
       without it: about 2.014e-10% (206587447384567381516257369437908410755814913909817114079008160675246700997974384507808988083209886414876730594085200289095281493672007102019623677812523563078740764418780873537702628887229384911309221452840566565285437612979807749546645974632091755957931954344946296158881722791132887561024687669026506160280321706526704314499632495821313879710847105209373513783920801403668812757698732885404888267050676915300771777116618319470038866355130269284628123209/102570395956575431684054677816675393842160701751708984375000000000000000000000000000000000000000000000000000000000000000000000000000000000000000000000000000000000000000000000000000000000000000000000000000000000000000000000000000000000000000000000000000000000000000000000000000000000000000000000000000000000000000000000000000000000000000000000000000000000000000000000000000000000000000000000000000000000000000000000000000000000000000000000000000000000000000000000000000)
    2. generator_fails(s0)
       with it:    about 0.001329% (5453572398847539198498313726631139112285907420786619406496856808526333120725730828552055998222910648412537191038712631179721611343906240634966231146199718615887052740533375566780736388962162436251020044241547576447355068434298686120037761190033251298783037670389739540112007295161585337368134166073278263114611181245021554262181872863790618805627424593877159540085613243657607311426581228574683284948600923214579771049013350241993722720221641572991662362881703091/410281583826301726736218711266701575368642807006835937500000000000000000000000000000000000000000000000000000000000000000000000000000000000000000000000000000000000000000000000000000000000000000000000000000000000000000000000000000000000000000000000000000000000000000000000000000000000000000000000000000000000000000000000000000000000000000000000000000000000000000000000000000000000000000000000000000000000000000000000000000000000000000000000000000000000000000000000000000)
       without it: about 0.000000005767% (23661329916571557923876484063162428244065506741389786336484308567353232043367386430832673879532865787659677187516105925505368355852321780410534596368738456358757257884566227609680076936669023868715537865134159854535071303749745528626990436318940057755490636532428903506151138357690579518160529820696404422632194266351416065367803707771737798867723857781595691638497480320643531173708666384385693732086089470391698230562390049455708276239810398554364558311/410281583826301726736218711266701575368642807006835937500000000000000000000000000000000000000000000000000000000000000000000000000000000000000000000000000000000000000000000000000000000000000000000000000000000000000000000000000000000000000000000000000000000000000000000000000000000000000000000000000000000000000000000000000000000000000000000000000000000000000000000000000000000000000000000000000000000000000000000000000000000000000000000000000000000000000000000000000)
    3. generator_fails(s1)
       with it:    about 0.001227% (1258530101836918605067686440553032399080591691470380388232875294741920032772258296580605507899339180861245885523389112506059969447570319210539232971146842328452679362197377752333351164234499166369362489566764187317683234759880675253172644330409391241737204103889577346620303887404889819197069652502686869002301015309140048603060612369659283536052359090301564860318534099090097816131282972075626533707300219094119739716426066453687980912018567627006291536819104021/102570395956575431684054677816675393842160701751708984375000000000000000000000000000000000000000000000000000000000000000000000000000000000000000000000000000000000000000000000000000000000000000000000000000000000000000000000000000000000000000000000000000000000000000000000000000000000000000000000000000000000000000000000000000000000000000000000000000000000000000000000000000000000000000000000000000000000000000000000000000000000000000000000000000000000000000000000000000)
       without it: about 0.000000003882% (3981861159083952751065923602134738291950740151997100719474123247364451066536926549134606927268012514293956439135463112027003645210612035145937641497906020876082444915820425471919465869021430763902415974037307229688793024480166327571276602030855575127361547223293679875938784655833968872374107367365669094462678047169679312594821464047685974444776236578511969332682613432235428263064820705303470264434659638290967753719073668108527431043924099556242876777/102570395956575431684054677816675393842160701751708984375000000000000000000000000000000000000000000000000000000000000000000000000000000000000000000000000000000000000000000000000000000000000000000000000000000000000000000000000000000000000000000000000000000000000000000000000000000000000000000000000000000000000000000000000000000000000000000000000000000000000000000000000000000000000000000000000000000000000000000000000000000000000000000000000000000000000000000000000)
