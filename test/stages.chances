flooded(d0) :- stage(L), L != l0.
0.03::grid_down.
0.019::substation_out(s0).
0.12::generator_fails(s0).
0.027::substation_out(s1).
0.13::generator_fails(s1).
0.042::substation_out(s2).
0.24::generator_fails(s2).
0.041::substation_out(s3).
0.22::generator_fails(s3).
0.024::substation_out(s4).
0.13::generator_fails(s4).
channel(d0, d1, g0).
0.079::jammed(g0).
fed(g0, s4).
channel(d0, d2, g1).
0.088::jammed(g1).
fed(g1, s2).
channel(d1, d3, g2).
0.068::jammed(g2).
fed(g2, s4).
channel(d3, d4, g3).
0.013::jammed(g3).
fed(g3, s1).
channel(d4, d5, g4).
0.091::jammed(g4).
fed(g4, s1).
channel(d0, d6, g5).
0.080::jammed(g5).
fed(g5, s4).
channel(d6, d7, g6).
0.033::jammed(g6).
fed(g6, s0).
channel(d5, d8, g7).
0.080::jammed(g7).
fed(g7, s2).
channel(d5, d9, g8).
0.014::jammed(g8).
fed(g8, s0).
channel(d9, d10, g9).
0.020::jammed(g9).
fed(g9, s0).
channel(d6, d11, g10).
0.067::jammed(g10).
fed(g10, s0).
channel(d10, d12, g11).
0.045::jammed(g11).
fed(g11, s1).
channel(d7, d13, g12).
0.044::jammed(g12).
fed(g12, s0).
channel(d10, d14, g13).
0.089::jammed(g13).
fed(g13, s1).
channel(d9, d15, g14).
0.054::jammed(g14).
fed(g14, s2).
channel(d10, d16, g15).
0.018::jammed(g15).
fed(g15, s1).
channel(d11, d17, g16).
0.030::jammed(g16).
fed(g16, s2).
channel(d17, d18, g17).
0.077::jammed(g17).
fed(g17, s1).
channel(d17, d19, g18).
0.094::jammed(g18).
fed(g18, s2).
channel(d14, d20, g19).
0.092::jammed(g19).
fed(g19, s2).
channel(d18, d21, g20).
0.068::jammed(g20).
fed(g20, s2).
channel(d21, d22, g21).
0.073::jammed(g21).
fed(g21, s3).
channel(d18, d23, g22).
0.024::jammed(g22).
fed(g22, s0).
channel(d21, d24, g23).
0.049::jammed(g23).
fed(g23, s3).
channel(d24, d25, g24).
0.053::jammed(g24).
fed(g24, s3).
channel(d20, d26, g25).
0.034::jammed(g25).
fed(g25, s2).
channel(d25, d27, g26).
0.023::jammed(g26).
fed(g26, s2).
channel(d23, d28, g27).
0.075::jammed(g27).
fed(g27, s1).
channel(d26, d29, g28).
0.087::jammed(g28).
fed(g28, s3).
channel(d27, d30, g29).
0.012::jammed(g29).
fed(g29, s1).
channel(d29, d31, g30).
0.012::jammed(g30).
fed(g30, s3).
channel(d27, d32, g31).
0.028::jammed(g31).
fed(g31, s0).
channel(d29, d33, g32).
0.030::jammed(g32).
fed(g32, s3).
channel(d29, d34, g33).
0.074::jammed(g33).
fed(g33, s3).
channel(d34, d35, g34).
0.079::jammed(g34).
fed(g34, s1).
channel(d31, d36, g35).
0.090::jammed(g35).
fed(g35, s4).
channel(d34, d37, g36).
0.067::jammed(g36).
fed(g36, s1).
channel(d34, d38, g37).
0.077::jammed(g37).
fed(g37, s0).
channel(d33, d39, g38).
0.060::jammed(g38).
fed(g38, s4).
channel(d37, d40, g39).
0.051::jammed(g39).
fed(g39, s3).
channel(d39, d41, g40).
0.017::jammed(g40).
fed(g40, s2).
channel(d41, d42, g41).
0.026::jammed(g41).
fed(g41, s1).
channel(d37, d43, g42).
0.016::jammed(g42).
fed(g42, s2).
channel(d39, d44, g43).
0.019::jammed(g43).
fed(g43, s0).
channel(d44, d45, g44).
0.049::jammed(g44).
fed(g44, s2).
channel(d45, d46, g45).
0.030::jammed(g45).
fed(g45, s3).
channel(d43, d47, g46).
0.082::jammed(g46).
fed(g46, s2).
channel(d42, d48, g47).
0.026::jammed(g47).
fed(g47, s0).
channel(d48, d49, g48).
0.081::jammed(g48).
fed(g48, s0).
channel(d46, d50, g49).
0.085::jammed(g49).
fed(g49, s1).
channel(d50, d51, g50).
0.082::jammed(g50).
fed(g50, s3).
channel(d51, d52, g51).
0.031::jammed(g51).
fed(g51, s4).
channel(d51, d53, g52).
0.075::jammed(g52).
fed(g52, s0).
channel(d51, d54, g53).
0.058::jammed(g53).
fed(g53, s1).
channel(d53, d55, g54).
0.054::jammed(g54).
fed(g54, s0).
channel(d55, d56, g55).
0.036::jammed(g55).
fed(g55, s4).
channel(d52, d57, g56).
0.096::jammed(g56).
fed(g56, s3).
channel(d54, d58, g57).
0.085::jammed(g57).
fed(g57, s1).
channel(d55, d59, g58).
0.073::jammed(g58).
fed(g58, s0).
channel(d58, d60, g59).
0.095::jammed(g59).
fed(g59, s3).
channel(d58, d61, g60).
0.047::jammed(g60).
fed(g60, s4).
channel(d60, d62, g61).
0.073::jammed(g61).
fed(g61, s0).
channel(d60, d63, g62).
0.051::jammed(g62).
fed(g62, s4).
channel(d62, d64, g63).
0.061::jammed(g63).
fed(g63, s2).
channel(d59, d65, g64).
0.012::jammed(g64).
fed(g64, s1).
channel(d63, d66, g65).
0.035::jammed(g65).
fed(g65, s2).
channel(d62, d67, g66).
0.082::jammed(g66).
fed(g66, s1).
channel(d67, d68, g67).
0.053::jammed(g67).
fed(g67, s3).
channel(d66, d69, g68).
0.037::jammed(g68).
fed(g68, s2).
channel(d67, d70, g69).
0.096::jammed(g69).
fed(g69, s0).
channel(d70, d71, g70).
0.058::jammed(g70).
fed(g70, s4).
channel(d67, d72, g71).
0.054::jammed(g71).
fed(g71, s4).
channel(d69, d73, g72).
0.072::jammed(g72).
fed(g72, s4).
channel(d72, d74, g73).
0.040::jammed(g73).
fed(g73, s0).
channel(d74, d75, g74).
0.015::jammed(g74).
fed(g74, s0).
channel(d75, d76, g75).
0.027::jammed(g75).
fed(g75, s1).
channel(d76, d77, g76).
0.031::jammed(g76).
fed(g76, s4).
channel(d74, d78, g77).
0.037::jammed(g77).
fed(g77, s2).
channel(d73, d79, g78).
0.052::jammed(g78).
fed(g78, s4).
channel(d77, d80, g79).
0.074::jammed(g79).
fed(g79, s2).
channel(d80, d81, g80).
0.057::jammed(g80).
fed(g80, s2).
channel(d80, d82, g81).
0.053::jammed(g81).
fed(g81, s0).
channel(d77, d83, g82).
0.047::jammed(g82).
fed(g82, s1).
channel(d79, d84, g83).
0.087::jammed(g83).
fed(g83, s3).
channel(d83, d85, g84).
0.027::jammed(g84).
fed(g84, s4).
channel(d83, d86, g85).
0.080::jammed(g85).
fed(g85, s0).
channel(d83, d87, g86).
0.051::jammed(g86).
fed(g86, s0).
channel(d85, d88, g87).
0.062::jammed(g87).
fed(g87, s0).
channel(d88, d89, g88).
0.058::jammed(g88).
fed(g88, s1).
channel(d84, d90, g89).
0.026::jammed(g89).
fed(g89, s2).
channel(d88, d91, g90).
0.024::jammed(g90).
fed(g90, s4).
channel(d86, d92, g91).
0.085::jammed(g91).
fed(g91, s3).
channel(d89, d93, g92).
0.019::jammed(g92).
fed(g92, s4).
channel(d93, d94, g93).
0.080::jammed(g93).
fed(g93, s1).
channel(d93, d95, g94).
0.082::jammed(g94).
fed(g94, s0).
channel(d94, d96, g95).
0.044::jammed(g95).
fed(g95, s2).
channel(d95, d97, g96).
0.047::jammed(g96).
fed(g96, s4).
channel(d95, d98, g97).
0.078::jammed(g97).
fed(g97, s0).
channel(d98, d99, g98).
0.068::jammed(g98).
fed(g98, s2).
channel(d21, d26, g99).
0.023::jammed(g99).
fed(g99, s0).
channel(d64, d66, g100).
0.047::jammed(g100).
fed(g100, s0).
channel(d29, d34, g101).
0.088::jammed(g101).
fed(g101, s0).
channel(d1, d6, g102).
0.021::jammed(g102).
fed(g102, s3).
channel(d98, d99, g103).
0.024::jammed(g103).
fed(g103, s0).
channel(d25, d29, g104).
0.034::jammed(g104).
fed(g104, s1).
channel(d69, d70, g105).
0.085::jammed(g105).
fed(g105, s3).
channel(d70, d74, g106).
0.030::jammed(g106).
fed(g106, s0).
channel(d51, d54, g107).
0.067::jammed(g107).
fed(g107, s1).
channel(d65, d70, g108).
0.097::jammed(g108).
fed(g108, s1).
channel(d44, d49, g109).
0.030::jammed(g109).
fed(g109, s0).
channel(d73, d75, g110).
0.065::jammed(g110).
fed(g110, s3).
channel(d45, d50, g111).
0.079::jammed(g111).
fed(g111, s2).
channel(d58, d62, g112).
0.080::jammed(g112).
fed(g112, s2).
channel(d34, d38, g113).
0.071::jammed(g113).
fed(g113, s2).
channel(d84, d87, g114).
0.022::jammed(g114).
fed(g114, s1).
channel(d77, d81, g115).
0.093::jammed(g115).
fed(g115, s2).
channel(d93, d96, g116).
0.015::jammed(g116).
fed(g116, s0).
channel(d0, d1, g117).
0.011::jammed(g117).
fed(g117, s2).
channel(d49, d54, g118).
0.086::jammed(g118).
fed(g118, s2).
dark(S) :- substation_out(S), generator_fails(S).
dark(S) :- grid_down, generator_fails(S).
fails(G) :- jammed(G).
fails(G) :- fed(G, S), dark(S).
flooded(B) :- flooded(A), channel(A, B, G), fails(G).
query flooded(d99).
16/31::stage(l0); 8/31::stage(l1); 4/31::stage(l2); 2/31::stage(l3); 1/31::stage(l4).
fails(G) :- stage(L), breaks(G, L).
0.0140::breaks(g0, l1).
0.0285::breaks(g0, l2).
0.0379::breaks(g0, l3).
0.0426::breaks(g0, l4).
0.0157::breaks(g1, l1).
0.0287::breaks(g1, l2).
0.0370::breaks(g1, l3).
0.0490::breaks(g1, l4).
0.0184::breaks(g2, l1).
0.0218::breaks(g2, l2).
0.0387::breaks(g2, l3).
0.0411::breaks(g2, l4).
0.0170::breaks(g3, l1).
0.0243::breaks(g3, l2).
0.0380::breaks(g3, l3).
0.0439::breaks(g3, l4).
0.0134::breaks(g4, l1).
0.0270::breaks(g4, l2).
0.0379::breaks(g4, l3).
0.0480::breaks(g4, l4).
0.0170::breaks(g5, l1).
0.0260::breaks(g5, l2).
0.0391::breaks(g5, l3).
0.0429::breaks(g5, l4).
0.0139::breaks(g6, l1).
0.0291::breaks(g6, l2).
0.0329::breaks(g6, l3).
0.0476::breaks(g6, l4).
0.0159::breaks(g7, l1).
0.0211::breaks(g7, l2).
0.0395::breaks(g7, l3).
0.0418::breaks(g7, l4).
0.0130::breaks(g8, l1).
0.0285::breaks(g8, l2).
0.0315::breaks(g8, l3).
0.0448::breaks(g8, l4).
0.0113::breaks(g9, l1).
0.0244::breaks(g9, l2).
0.0370::breaks(g9, l3).
0.0486::breaks(g9, l4).
0.0159::breaks(g10, l1).
0.0264::breaks(g10, l2).
0.0360::breaks(g10, l3).
0.0483::breaks(g10, l4).
0.0166::breaks(g11, l1).
0.0227::breaks(g11, l2).
0.0356::breaks(g11, l3).
0.0422::breaks(g11, l4).
0.0114::breaks(g12, l1).
0.0227::breaks(g12, l2).
0.0373::breaks(g12, l3).
0.0437::breaks(g12, l4).
0.0143::breaks(g13, l1).
0.0296::breaks(g13, l2).
0.0365::breaks(g13, l3).
0.0490::breaks(g13, l4).
0.0148::breaks(g14, l1).
0.0263::breaks(g14, l2).
0.0374::breaks(g14, l3).
0.0459::breaks(g14, l4).
0.0183::breaks(g15, l1).
0.0254::breaks(g15, l2).
0.0378::breaks(g15, l3).
0.0484::breaks(g15, l4).
0.0162::breaks(g16, l1).
0.0284::breaks(g16, l2).
0.0339::breaks(g16, l3).
0.0453::breaks(g16, l4).
0.0197::breaks(g17, l1).
0.0213::breaks(g17, l2).
0.0345::breaks(g17, l3).
0.0487::breaks(g17, l4).
0.0195::breaks(g18, l1).
0.0299::breaks(g18, l2).
0.0330::breaks(g18, l3).
0.0499::breaks(g18, l4).
0.0151::breaks(g19, l1).
0.0279::breaks(g19, l2).
0.0383::breaks(g19, l3).
0.0482::breaks(g19, l4).
0.0123::breaks(g20, l1).
0.0293::breaks(g20, l2).
0.0337::breaks(g20, l3).
0.0491::breaks(g20, l4).
0.0183::breaks(g21, l1).
0.0244::breaks(g21, l2).
0.0346::breaks(g21, l3).
0.0425::breaks(g21, l4).
0.0118::breaks(g22, l1).
0.0271::breaks(g22, l2).
0.0391::breaks(g22, l3).
0.0471::breaks(g22, l4).
0.0121::breaks(g23, l1).
0.0254::breaks(g23, l2).
0.0318::breaks(g23, l3).
0.0462::breaks(g23, l4).
0.0129::breaks(g24, l1).
0.0212::breaks(g24, l2).
0.0347::breaks(g24, l3).
0.0464::breaks(g24, l4).
0.0163::breaks(g25, l1).
0.0225::breaks(g25, l2).
0.0315::breaks(g25, l3).
0.0487::breaks(g25, l4).
0.0188::breaks(g26, l1).
0.0215::breaks(g26, l2).
0.0358::breaks(g26, l3).
0.0485::breaks(g26, l4).
0.0152::breaks(g27, l1).
0.0280::breaks(g27, l2).
0.0345::breaks(g27, l3).
0.0474::breaks(g27, l4).
0.0140::breaks(g28, l1).
0.0214::breaks(g28, l2).
0.0349::breaks(g28, l3).
0.0410::breaks(g28, l4).
0.0119::breaks(g29, l1).
0.0223::breaks(g29, l2).
0.0386::breaks(g29, l3).
0.0478::breaks(g29, l4).
0.0114::breaks(g30, l1).
0.0235::breaks(g30, l2).
0.0362::breaks(g30, l3).
0.0447::breaks(g30, l4).
0.0188::breaks(g31, l1).
0.0243::breaks(g31, l2).
0.0329::breaks(g31, l3).
0.0498::breaks(g31, l4).
0.0115::breaks(g32, l1).
0.0253::breaks(g32, l2).
0.0350::breaks(g32, l3).
0.0456::breaks(g32, l4).
0.0127::breaks(g33, l1).
0.0258::breaks(g33, l2).
0.0358::breaks(g33, l3).
0.0468::breaks(g33, l4).
0.0176::breaks(g34, l1).
0.0259::breaks(g34, l2).
0.0392::breaks(g34, l3).
0.0486::breaks(g34, l4).
0.0197::breaks(g35, l1).
0.0281::breaks(g35, l2).
0.0323::breaks(g35, l3).
0.0489::breaks(g35, l4).
0.0174::breaks(g36, l1).
0.0244::breaks(g36, l2).
0.0365::breaks(g36, l3).
0.0491::breaks(g36, l4).
0.0140::breaks(g37, l1).
0.0248::breaks(g37, l2).
0.0365::breaks(g37, l3).
0.0443::breaks(g37, l4).
0.0176::breaks(g38, l1).
0.0248::breaks(g38, l2).
0.0380::breaks(g38, l3).
0.0453::breaks(g38, l4).
0.0111::breaks(g39, l1).
0.0263::breaks(g39, l2).
0.0384::breaks(g39, l3).
0.0450::breaks(g39, l4).
0.0112::breaks(g40, l1).
0.0258::breaks(g40, l2).
0.0388::breaks(g40, l3).
0.0485::breaks(g40, l4).
0.0190::breaks(g41, l1).
0.0227::breaks(g41, l2).
0.0317::breaks(g41, l3).
0.0491::breaks(g41, l4).
0.0190::breaks(g42, l1).
0.0252::breaks(g42, l2).
0.0369::breaks(g42, l3).
0.0455::breaks(g42, l4).
0.0196::breaks(g43, l1).
0.0255::breaks(g43, l2).
0.0387::breaks(g43, l3).
0.0445::breaks(g43, l4).
0.0172::breaks(g44, l1).
0.0212::breaks(g44, l2).
0.0385::breaks(g44, l3).
0.0417::breaks(g44, l4).
0.0196::breaks(g45, l1).
0.0212::breaks(g45, l2).
0.0357::breaks(g45, l3).
0.0442::breaks(g45, l4).
0.0190::breaks(g46, l1).
0.0268::breaks(g46, l2).
0.0348::breaks(g46, l3).
0.0485::breaks(g46, l4).
0.0186::breaks(g47, l1).
0.0250::breaks(g47, l2).
0.0332::breaks(g47, l3).
0.0456::breaks(g47, l4).
0.0133::breaks(g48, l1).
0.0250::breaks(g48, l2).
0.0357::breaks(g48, l3).
0.0486::breaks(g48, l4).
0.0143::breaks(g49, l1).
0.0248::breaks(g49, l2).
0.0358::breaks(g49, l3).
0.0423::breaks(g49, l4).
0.0113::breaks(g50, l1).
0.0282::breaks(g50, l2).
0.0397::breaks(g50, l3).
0.0426::breaks(g50, l4).
0.0149::breaks(g51, l1).
0.0274::breaks(g51, l2).
0.0338::breaks(g51, l3).
0.0493::breaks(g51, l4).
0.0144::breaks(g52, l1).
0.0240::breaks(g52, l2).
0.0351::breaks(g52, l3).
0.0433::breaks(g52, l4).
0.0196::breaks(g53, l1).
0.0265::breaks(g53, l2).
0.0393::breaks(g53, l3).
0.0499::breaks(g53, l4).
0.0122::breaks(g54, l1).
0.0223::breaks(g54, l2).
0.0386::breaks(g54, l3).
0.0451::breaks(g54, l4).
0.0152::breaks(g55, l1).
0.0296::breaks(g55, l2).
0.0338::breaks(g55, l3).
0.0466::breaks(g55, l4).
0.0131::breaks(g56, l1).
0.0220::breaks(g56, l2).
0.0353::breaks(g56, l3).
0.0493::breaks(g56, l4).
0.0137::breaks(g57, l1).
0.0282::breaks(g57, l2).
0.0367::breaks(g57, l3).
0.0444::breaks(g57, l4).
0.0138::breaks(g58, l1).
0.0225::breaks(g58, l2).
0.0314::breaks(g58, l3).
0.0477::breaks(g58, l4).
0.0134::breaks(g59, l1).
0.0250::breaks(g59, l2).
0.0383::breaks(g59, l3).
0.0433::breaks(g59, l4).
0.0145::breaks(g60, l1).
0.0253::breaks(g60, l2).
0.0392::breaks(g60, l3).
0.0420::breaks(g60, l4).
0.0189::breaks(g61, l1).
0.0254::breaks(g61, l2).
0.0385::breaks(g61, l3).
0.0426::breaks(g61, l4).
0.0163::breaks(g62, l1).
0.0247::breaks(g62, l2).
0.0376::breaks(g62, l3).
0.0444::breaks(g62, l4).
0.0169::breaks(g63, l1).
0.0254::breaks(g63, l2).
0.0391::breaks(g63, l3).
0.0463::breaks(g63, l4).
0.0147::breaks(g64, l1).
0.0263::breaks(g64, l2).
0.0382::breaks(g64, l3).
0.0462::breaks(g64, l4).
0.0114::breaks(g65, l1).
0.0262::breaks(g65, l2).
0.0329::breaks(g65, l3).
0.0435::breaks(g65, l4).
0.0110::breaks(g66, l1).
0.0271::breaks(g66, l2).
0.0389::breaks(g66, l3).
0.0475::breaks(g66, l4).
0.0165::breaks(g67, l1).
0.0281::breaks(g67, l2).
0.0338::breaks(g67, l3).
0.0414::breaks(g67, l4).
0.0168::breaks(g68, l1).
0.0294::breaks(g68, l2).
0.0376::breaks(g68, l3).
0.0446::breaks(g68, l4).
0.0179::breaks(g69, l1).
0.0253::breaks(g69, l2).
0.0339::breaks(g69, l3).
0.0418::breaks(g69, l4).
0.0185::breaks(g70, l1).
0.0246::breaks(g70, l2).
0.0325::breaks(g70, l3).
0.0441::breaks(g70, l4).
0.0115::breaks(g71, l1).
0.0214::breaks(g71, l2).
0.0398::breaks(g71, l3).
0.0475::breaks(g71, l4).
0.0135::breaks(g72, l1).
0.0265::breaks(g72, l2).
0.0383::breaks(g72, l3).
0.0416::breaks(g72, l4).
0.0111::breaks(g73, l1).
0.0271::breaks(g73, l2).
0.0325::breaks(g73, l3).
0.0431::breaks(g73, l4).
0.0174::breaks(g74, l1).
0.0248::breaks(g74, l2).
0.0340::breaks(g74, l3).
0.0494::breaks(g74, l4).
0.0112::breaks(g75, l1).
0.0277::breaks(g75, l2).
0.0378::breaks(g75, l3).
0.0462::breaks(g75, l4).
0.0116::breaks(g76, l1).
0.0288::breaks(g76, l2).
0.0324::breaks(g76, l3).
0.0453::breaks(g76, l4).
0.0126::breaks(g77, l1).
0.0242::breaks(g77, l2).
0.0379::breaks(g77, l3).
0.0471::breaks(g77, l4).
0.0117::breaks(g78, l1).
0.0255::breaks(g78, l2).
0.0338::breaks(g78, l3).
0.0435::breaks(g78, l4).
0.0125::breaks(g79, l1).
0.0278::breaks(g79, l2).
0.0325::breaks(g79, l3).
0.0431::breaks(g79, l4).
0.0140::breaks(g80, l1).
0.0245::breaks(g80, l2).
0.0326::breaks(g80, l3).
0.0410::breaks(g80, l4).
0.0172::breaks(g81, l1).
0.0290::breaks(g81, l2).
0.0383::breaks(g81, l3).
0.0461::breaks(g81, l4).
0.0116::breaks(g82, l1).
0.0244::breaks(g82, l2).
0.0341::breaks(g82, l3).
0.0444::breaks(g82, l4).
0.0189::breaks(g83, l1).
0.0277::breaks(g83, l2).
0.0376::breaks(g83, l3).
0.0464::breaks(g83, l4).
0.0116::breaks(g84, l1).
0.0270::breaks(g84, l2).
0.0351::breaks(g84, l3).
0.0410::breaks(g84, l4).
0.0117::breaks(g85, l1).
0.0226::breaks(g85, l2).
0.0315::breaks(g85, l3).
0.0425::breaks(g85, l4).
0.0116::breaks(g86, l1).
0.0218::breaks(g86, l2).
0.0371::breaks(g86, l3).
0.0414::breaks(g86, l4).
0.0121::breaks(g87, l1).
0.0275::breaks(g87, l2).
0.0374::breaks(g87, l3).
0.0472::breaks(g87, l4).
0.0150::breaks(g88, l1).
0.0230::breaks(g88, l2).
0.0350::breaks(g88, l3).
0.0419::breaks(g88, l4).
0.0154::breaks(g89, l1).
0.0259::breaks(g89, l2).
0.0392::breaks(g89, l3).
0.0459::breaks(g89, l4).
0.0185::breaks(g90, l1).
0.0248::breaks(g90, l2).
0.0356::breaks(g90, l3).
0.0443::breaks(g90, l4).
0.0134::breaks(g91, l1).
0.0252::breaks(g91, l2).
0.0364::breaks(g91, l3).
0.0425::breaks(g91, l4).
0.0126::breaks(g92, l1).
0.0281::breaks(g92, l2).
0.0310::breaks(g92, l3).
0.0458::breaks(g92, l4).
0.0120::breaks(g93, l1).
0.0282::breaks(g93, l2).
0.0332::breaks(g93, l3).
0.0415::breaks(g93, l4).
0.0157::breaks(g94, l1).
0.0268::breaks(g94, l2).
0.0387::breaks(g94, l3).
0.0493::breaks(g94, l4).
0.0179::breaks(g95, l1).
0.0258::breaks(g95, l2).
0.0391::breaks(g95, l3).
0.0415::breaks(g95, l4).
0.0189::breaks(g96, l1).
0.0265::breaks(g96, l2).
0.0316::breaks(g96, l3).
0.0457::breaks(g96, l4).
0.0190::breaks(g97, l1).
0.0273::breaks(g97, l2).
0.0399::breaks(g97, l3).
0.0450::breaks(g97, l4).
0.0163::breaks(g98, l1).
0.0298::breaks(g98, l2).
0.0363::breaks(g98, l3).
0.0468::breaks(g98, l4).
0.0112::breaks(g99, l1).
0.0241::breaks(g99, l2).
0.0337::breaks(g99, l3).
0.0478::breaks(g99, l4).
0.0144::breaks(g100, l1).
0.0298::breaks(g100, l2).
0.0385::breaks(g100, l3).
0.0419::breaks(g100, l4).
0.0164::breaks(g101, l1).
0.0238::breaks(g101, l2).
0.0364::breaks(g101, l3).
0.0426::breaks(g101, l4).
0.0113::breaks(g102, l1).
0.0251::breaks(g102, l2).
0.0357::breaks(g102, l3).
0.0481::breaks(g102, l4).
0.0143::breaks(g103, l1).
0.0225::breaks(g103, l2).
0.0369::breaks(g103, l3).
0.0498::breaks(g103, l4).
0.0125::breaks(g104, l1).
0.0294::breaks(g104, l2).
0.0377::breaks(g104, l3).
0.0458::breaks(g104, l4).
0.0195::breaks(g105, l1).
0.0223::breaks(g105, l2).
0.0350::breaks(g105, l3).
0.0482::breaks(g105, l4).
0.0178::breaks(g106, l1).
0.0223::breaks(g106, l2).
0.0385::breaks(g106, l3).
0.0410::breaks(g106, l4).
0.0170::breaks(g107, l1).
0.0228::breaks(g107, l2).
0.0340::breaks(g107, l3).
0.0459::breaks(g107, l4).
0.0115::breaks(g108, l1).
0.0277::breaks(g108, l2).
0.0321::breaks(g108, l3).
0.0482::breaks(g108, l4).
0.0122::breaks(g109, l1).
0.0294::breaks(g109, l2).
0.0358::breaks(g109, l3).
0.0432::breaks(g109, l4).
0.0113::breaks(g110, l1).
0.0253::breaks(g110, l2).
0.0325::breaks(g110, l3).
0.0413::breaks(g110, l4).
0.0124::breaks(g111, l1).
0.0296::breaks(g111, l2).
0.0371::breaks(g111, l3).
0.0499::breaks(g111, l4).
0.0146::breaks(g112, l1).
0.0284::breaks(g112, l2).
0.0348::breaks(g112, l3).
0.0421::breaks(g112, l4).
0.0114::breaks(g113, l1).
0.0282::breaks(g113, l2).
0.0375::breaks(g113, l3).
0.0477::breaks(g113, l4).
0.0140::breaks(g114, l1).
0.0223::breaks(g114, l2).
0.0380::breaks(g114, l3).
0.0422::breaks(g114, l4).
0.0180::breaks(g115, l1).
0.0217::breaks(g115, l2).
0.0380::breaks(g115, l3).
0.0451::breaks(g115, l4).
0.0182::breaks(g116, l1).
0.0233::breaks(g116, l2).
0.0319::breaks(g116, l3).
0.0440::breaks(g116, l4).
0.0133::breaks(g117, l1).
0.0292::breaks(g117, l2).
0.0341::breaks(g117, l3).
0.0468::breaks(g117, l4).
0.0188::breaks(g118, l1).
0.0299::breaks(g118, l2).
0.0360::breaks(g118, l3).
0.0442::breaks(g118, l4).
