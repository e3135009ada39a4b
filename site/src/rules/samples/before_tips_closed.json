{"career":{"seed":1,"cash":9466,"owned":[],"books":[{"day":1,"stacked":6800,"served":13,"wasted":5020,"profit":-10534}]},"stack":{"tiers":[["beef","lamb","lamb","chicken","chicken"],["beef","lamb","lamb","lamb","chicken","chicken"],["beef","lamb","lamb","lamb","chicken","chicken"],["beef","beef","lamb","lamb","lamb","chicken","chicken"],["beef","beef","lamb","lamb","lamb","chicken","chicken"],["beef","beef","lamb","lamb","lamb","lamb","chicken","chicken"],["beef","beef","lamb","lamb","lamb","lamb","chicken","chicken"],["beef","beef","lamb","lamb","lamb","lamb","chicken","chicken","chicken"],["beef","beef","lamb","lamb","lamb","lamb","chicken","chicken","chicken"]]},"opening_price":700,"night":{"street":{"seed":1,"day":1,"corner":"alley"},"knife":"old","grill":{"tiers":[{"layers":[],"heat":0},{"layers":[],"heat":0},{"layers":[],"heat":0},{"layers":[],"heat":0},{"layers":[],"heat":0},{"layers":[],"heat":0},{"layers":[],"heat":0},{"layers":[],"heat":0},{"layers":[],"heat":0}],"flames":["low","low","low"],"stacked":6800,"tray":0,"sold":1560,"dripped":220,"burnt":0,"left_over":5020},"meat_bill":15768,"price":600,"tick":1133,"line":[],"visits":[{"customer":{"arrival":42,"crowd":"regulars","budget":498,"patience":68},"tick":42,"outcome":{"missed":"too_dear"}},{"customer":{"arrival":74,"crowd":"office","budget":768,"patience":48},"tick":74,"outcome":{"missed":"too_slow"}},{"customer":{"arrival":77,"crowd":"regulars","budget":700,"patience":76},"tick":77,"outcome":{"missed":"too_slow"}},{"customer":{"arrival":102,"crowd":"regulars","budget":689,"patience":104},"tick":102,"outcome":{"missed":"too_dear"}},{"customer":{"arrival":121,"crowd":"office","budget":980,"patience":48},"tick":121,"outcome":{"missed":"too_dear"}},{"customer":{"arrival":126,"crowd":"office","budget":889,"patience":52},"tick":126,"outcome":{"missed":"too_dear"}},{"customer":{"arrival":132,"crowd":"office","budget":794,"patience":44},"tick":132,"outcome":{"missed":"too_dear"}},{"customer":{"arrival":145,"crowd":"office","budget":662,"patience":64},"tick":145,"outcome":{"missed":"too_dear"}},{"customer":{"arrival":168,"crowd":"office","budget":779,"patience":28},"tick":168,"outcome":{"missed":"too_dear"}},{"customer":{"arrival":169,"crowd":"office","budget":903,"patience":48},"tick":169,"outcome":{"missed":"too_dear"}},{"customer":{"arrival":173,"crowd":"office","budget":985,"patience":28},"tick":173,"outcome":{"missed":"too_dear"}},{"customer":{"arrival":178,"crowd":"office","budget":828,"patience":28},"tick":178,"outcome":{"missed":"too_dear"}},{"customer":{"arrival":183,"crowd":"office","budget":697,"patience":60},"tick":183,"outcome":{"missed":"too_dear"}},{"customer":{"arrival":199,"crowd":"office","budget":723,"patience":64},"tick":199,"outcome":{"missed":"too_dear"}},{"customer":{"arrival":208,"crowd":"office","budget":996,"patience":48},"tick":208,"outcome":{"missed":"too_dear"}},{"customer":{"arrival":231,"crowd":"office","budget":718,"patience":44},"tick":231,"outcome":{"missed":"too_dear"}},{"customer":{"arrival":234,"crowd":"office","budget":793,"patience":52},"tick":234,"outcome":{"missed":"too_dear"}},{"customer":{"arrival":236,"crowd":"office","budget":961,"patience":36},"tick":236,"outcome":{"missed":"too_dear"}},{"customer":{"arrival":239,"crowd":"office","budget":769,"patience":52},"tick":239,"outcome":{"missed":"too_dear"}},{"customer":{"arrival":245,"crowd":"office","budget":899,"patience":60},"tick":245,"outcome":{"missed":"too_dear"}},{"customer":{"arrival":260,"crowd":"office","budget":641,"patience":60},"tick":260,"outcome":{"missed":"too_dear"}},{"customer":{"arrival":266,"crowd":"office","budget":819,"patience":36},"tick":266,"outcome":{"missed":"too_dear"}},{"customer":{"arrival":268,"crowd":"office","budget":772,"patience":48},"tick":268,"outcome":{"missed":"too_dear"}},{"customer":{"arrival":279,"crowd":"office","budget":818,"patience":48},"tick":279,"outcome":{"missed":"too_dear"}},{"customer":{"arrival":290,"crowd":"regulars","budget":595,"patience":108},"tick":290,"outcome":{"missed":"too_dear"}},{"customer":{"arrival":298,"crowd":"office","budget":744,"patience":44},"tick":298,"outcome":{"missed":"too_dear"}},{"customer":{"arrival":301,"crowd":"regulars","budget":553,"patience":84},"tick":301,"outcome":{"missed":"too_dear"}},{"customer":{"arrival":307,"crowd":"regulars","budget":468,"patience":72},"tick":307,"outcome":{"missed":"too_dear"}},{"customer":{"arrival":310,"crowd":"office","budget":836,"patience":24},"tick":310,"outcome":{"missed":"too_dear"}},{"customer":{"arrival":339,"crowd":"office","budget":733,"patience":56},"tick":339,"outcome":{"missed":"too_dear"}},{"customer":{"arrival":340,"crowd":"office","budget":676,"patience":32},"tick":340,"outcome":{"missed":"too_dear"}},{"customer":{"arrival":343,"crowd":"office","budget":890,"patience":60},"tick":343,"outcome":{"missed":"too_dear"}},{"customer":{"arrival":346,"crowd":"office","budget":867,"patience":24},"tick":346,"outcome":{"missed":"too_dear"}},{"customer":{"arrival":347,"crowd":"office","budget":939,"patience":28},"tick":347,"outcome":{"missed":"too_dear"}},{"customer":{"arrival":354,"crowd":"office","budget":630,"patience":64},"tick":354,"outcome":{"missed":"too_dear"}},{"customer":{"arrival":360,"crowd":"office","budget":690,"patience":64},"tick":360,"outcome":{"missed":"too_dear"}},{"customer":{"arrival":374,"crowd":"office","budget":762,"patience":56},"tick":374,"outcome":{"missed":"too_dear"}},{"customer":{"arrival":382,"crowd":"regulars","budget":775,"patience":76},"tick":382,"outcome":{"missed":"too_dear"}},{"customer":{"arrival":390,"crowd":"regulars","budget":648,"patience":76},"tick":390,"outcome":{"missed":"too_dear"}},{"customer":{"arrival":403,"crowd":"office","budget":706,"patience":40},"tick":403,"outcome":{"missed":"too_dear"}},{"customer":{"arrival":404,"crowd":"office","budget":848,"patience":52},"tick":404,"outcome":{"missed":"too_dear"}},{"customer":{"arrival":405,"crowd":"office","budget":986,"patience":24},"tick":405,"outcome":{"missed":"too_dear"}},{"customer":{"arrival":409,"crowd":"office","budget":703,"patience":36},"tick":409,"outcome":{"missed":"too_dear"}},{"customer":{"arrival":411,"crowd":"office","budget":863,"patience":24},"tick":411,"outcome":{"missed":"too_dear"}},{"customer":{"arrival":412,"crowd":"office","budget":884,"patience":60},"tick":412,"outcome":{"missed":"too_dear"}},{"customer":{"arrival":416,"crowd":"office","budget":720,"patience":64},"tick":416,"outcome":{"missed":"too_dear"}},{"customer":{"arrival":426,"crowd":"office","budget":897,"patience":24},"tick":426,"outcome":{"missed":"too_dear"}},{"customer":{"arrival":444,"crowd":"office","budget":654,"patience":60},"tick":444,"outcome":{"missed":"too_dear"}},{"customer":{"arrival":450,"crowd":"office","budget":765,"patience":52},"tick":450,"outcome":{"missed":"too_dear"}},{"customer":{"arrival":470,"crowd":"office","budget":990,"patience":52},"tick":470,"outcome":{"missed":"too_dear"}},{"customer":{"arrival":471,"crowd":"office","budget":809,"patience":60},"tick":471,"outcome":{"missed":"too_dear"}},{"customer":{"arrival":473,"crowd":"office","budget":730,"patience":44},"tick":473,"outcome":{"missed":"too_dear"}},{"customer":{"arrival":475,"crowd":"office","budget":860,"patience":52},"tick":475,"outcome":{"missed":"too_dear"}},{"customer":{"arrival":486,"crowd":"office","budget":663,"patience":48},"tick":486,"outcome":{"missed":"too_dear"}},{"customer":{"arrival":529,"crowd":"office","budget":937,"patience":28},"tick":529,"outcome":{"missed":"too_dear"}},{"customer":{"arrival":536,"crowd":"office","budget":827,"patience":64},"tick":536,"outcome":{"missed":"too_dear"}},{"customer":{"arrival":546,"crowd":"office","budget":704,"patience":56},"tick":546,"outcome":{"missed":"too_dear"}},{"customer":{"arrival":548,"crowd":"office","budget":710,"patience":28},"tick":548,"outcome":{"missed":"too_dear"}},{"customer":{"arrival":585,"crowd":"regulars","budget":629,"patience":64},"tick":592,"outcome":{"paid":600}},{"customer":{"arrival":604,"crowd":"regulars","budget":739,"patience":124},"tick":612,"outcome":{"paid":600}},{"customer":{"arrival":615,"crowd":"concert","budget":880,"patience":64},"tick":620,"outcome":{"paid":600}},{"customer":{"arrival":672,"crowd":"regulars","budget":529,"patience":64},"tick":672,"outcome":{"missed":"too_dear"}},{"customer":{"arrival":711,"crowd":"concert","budget":789,"patience":56},"tick":716,"outcome":{"paid":600}},{"customer":{"arrival":713,"crowd":"concert","budget":1072,"patience":92},"tick":724,"outcome":{"paid":600}},{"customer":{"arrival":729,"crowd":"regulars","budget":558,"patience":80},"tick":729,"outcome":{"missed":"too_dear"}},{"customer":{"arrival":733,"crowd":"concert","budget":663,"patience":92},"tick":740,"outcome":{"paid":600}},{"customer":{"arrival":740,"crowd":"regulars","budget":646,"patience":68},"tick":748,"outcome":{"paid":600}},{"customer":{"arrival":798,"crowd":"regulars","budget":714,"patience":132},"tick":804,"outcome":{"paid":600}},{"customer":{"arrival":819,"crowd":"regulars","budget":849,"patience":64},"tick":824,"outcome":{"paid":600}},{"customer":{"arrival":850,"crowd":"regulars","budget":825,"patience":100},"tick":856,"outcome":{"paid":600}},{"customer":{"arrival":870,"crowd":"regulars","budget":553,"patience":92},"tick":870,"outcome":{"missed":"too_dear"}},{"customer":{"arrival":867,"crowd":"regulars","budget":844,"patience":100},"tick":872,"outcome":{"paid":600}},{"customer":{"arrival":875,"crowd":"regulars","budget":499,"patience":92},"tick":875,"outcome":{"missed":"too_dear"}},{"customer":{"arrival":914,"crowd":"regulars","budget":739,"patience":76},"tick":920,"outcome":{"paid":600}},{"customer":{"arrival":921,"crowd":"regulars","budget":846,"patience":136},"tick":928,"outcome":{"paid":600}},{"customer":{"arrival":1020,"crowd":"regulars","budget":481,"patience":60},"tick":1020,"outcome":{"missed":"too_dear"}},{"customer":{"arrival":1033,"crowd":"regulars","budget":496,"patience":108},"tick":1033,"outcome":{"missed":"too_dear"}},{"customer":{"arrival":1034,"crowd":"regulars","budget":566,"patience":140},"tick":1034,"outcome":{"missed":"too_dear"}},{"customer":{"arrival":1076,"crowd":"regulars","budget":501,"patience":140},"tick":1076,"outcome":{"missed":"too_dear"}},{"customer":{"arrival":1132,"crowd":"regulars","budget":631,"patience":64},"tick":1133,"outcome":{"missed":"no_meat"}},{"customer":{"arrival":1173,"crowd":"regulars","budget":671,"patience":132},"tick":1133,"outcome":{"missed":"no_meat"}},{"customer":{"arrival":1186,"crowd":"regulars","budget":536,"patience":120},"tick":1133,"outcome":{"missed":"no_meat"}},{"customer":{"arrival":1200,"crowd":"concert","budget":713,"patience":60},"tick":1133,"outcome":{"missed":"no_meat"}},{"customer":{"arrival":1237,"crowd":"regulars","budget":816,"patience":64},"tick":1133,"outcome":{"missed":"no_meat"}},{"customer":{"arrival":1280,"crowd":"regulars","budget":470,"patience":64},"tick":1133,"outcome":{"missed":"no_meat"}},{"customer":{"arrival":1297,"crowd":"concert","budget":659,"patience":96},"tick":1133,"outcome":{"missed":"no_meat"}},{"customer":{"arrival":1325,"crowd":"concert","budget":663,"patience":76},"tick":1133,"outcome":{"missed":"no_meat"}},{"customer":{"arrival":1341,"crowd":"regulars","budget":593,"patience":60},"tick":1133,"outcome":{"missed":"no_meat"}},{"customer":{"arrival":1351,"crowd":"concert","budget":947,"patience":76},"tick":1133,"outcome":{"missed":"no_meat"}},{"customer":{"arrival":1352,"crowd":"concert","budget":803,"patience":60},"tick":1133,"outcome":{"missed":"no_meat"}},{"customer":{"arrival":1353,"crowd":"concert","budget":880,"patience":76},"tick":1133,"outcome":{"missed":"no_meat"}},{"customer":{"arrival":1361,"crowd":"concert","budget":1019,"patience":72},"tick":1133,"outcome":{"missed":"no_meat"}},{"customer":{"arrival":1381,"crowd":"concert","budget":756,"patience":68},"tick":1133,"outcome":{"missed":"no_meat"}},{"customer":{"arrival":1397,"crowd":"concert","budget":855,"patience":56},"tick":1133,"outcome":{"missed":"no_meat"}},{"customer":{"arrival":1402,"crowd":"concert","budget":910,"patience":72},"tick":1133,"outcome":{"missed":"no_meat"}},{"customer":{"arrival":1404,"crowd":"concert","budget":821,"patience":56},"tick":1133,"outcome":{"missed":"no_meat"}},{"customer":{"arrival":1410,"crowd":"concert","budget":875,"patience":52},"tick":1133,"outcome":{"missed":"no_meat"}},{"customer":{"arrival":1412,"crowd":"concert","budget":890,"patience":44},"tick":1133,"outcome":{"missed":"no_meat"}},{"customer":{"arrival":1413,"crowd":"concert","budget":686,"patience":60},"tick":1133,"outcome":{"missed":"no_meat"}},{"customer":{"arrival":1414,"crowd":"concert","budget":889,"patience":60},"tick":1133,"outcome":{"missed":"no_meat"}},{"customer":{"arrival":1417,"crowd":"concert","budget":871,"patience":44},"tick":1133,"outcome":{"missed":"no_meat"}},{"customer":{"arrival":1418,"crowd":"concert","budget":785,"patience":56},"tick":1133,"outcome":{"missed":"no_meat"}},{"customer":{"arrival":1419,"crowd":"concert","budget":966,"patience":48},"tick":1133,"outcome":{"missed":"no_meat"}},{"customer":{"arrival":1420,"crowd":"concert","budget":694,"patience":76},"tick":1133,"outcome":{"missed":"no_meat"}},{"customer":{"arrival":1427,"crowd":"concert","budget":889,"patience":52},"tick":1133,"outcome":{"missed":"no_meat"}},{"customer":{"arrival":1431,"crowd":"concert","budget":994,"patience":40},"tick":1133,"outcome":{"missed":"no_meat"}},{"customer":{"arrival":1435,"crowd":"concert","budget":1052,"patience":72},"tick":1133,"outcome":{"missed":"no_meat"}},{"customer":{"arrival":1439,"crowd":"concert","budget":1018,"patience":80},"tick":1133,"outcome":{"missed":"no_meat"}},{"customer":{"arrival":1449,"crowd":"concert","budget":1049,"patience":40},"tick":1133,"outcome":{"missed":"no_meat"}},{"customer":{"arrival":1455,"crowd":"concert","budget":1020,"patience":60},"tick":1133,"outcome":{"missed":"no_meat"}},{"customer":{"arrival":1457,"crowd":"concert","budget":958,"patience":64},"tick":1133,"outcome":{"missed":"no_meat"}},{"customer":{"arrival":1474,"crowd":"concert","budget":704,"patience":56},"tick":1133,"outcome":{"missed":"no_meat"}},{"customer":{"arrival":1476,"crowd":"regulars","budget":797,"patience":64},"tick":1133,"outcome":{"missed":"no_meat"}},{"customer":{"arrival":1484,"crowd":"concert","budget":970,"patience":84},"tick":1133,"outcome":{"missed":"no_meat"}},{"customer":{"arrival":1485,"crowd":"regulars","budget":541,"patience":120},"tick":1133,"outcome":{"missed":"no_meat"}},{"customer":{"arrival":1492,"crowd":"concert","budget":729,"patience":92},"tick":1133,"outcome":{"missed":"no_meat"}},{"customer":{"arrival":1504,"crowd":"concert","budget":987,"patience":56},"tick":1133,"outcome":{"missed":"no_meat"}},{"customer":{"arrival":1521,"crowd":"regulars","budget":827,"patience":104},"tick":1133,"outcome":{"missed":"no_meat"}},{"customer":{"arrival":1522,"crowd":"regulars","budget":703,"patience":104},"tick":1133,"outcome":{"missed":"no_meat"}},{"customer":{"arrival":1527,"crowd":"regulars","budget":539,"patience":76},"tick":1133,"outcome":{"missed":"no_meat"}},{"customer":{"arrival":1536,"crowd":"concert","budget":777,"patience":88},"tick":1133,"outcome":{"missed":"no_meat"}},{"customer":{"arrival":1542,"crowd":"concert","budget":763,"patience":76},"tick":1133,"outcome":{"missed":"no_meat"}},{"customer":{"arrival":1548,"crowd":"concert","budget":917,"patience":84},"tick":1133,"outcome":{"missed":"no_meat"}},{"customer":{"arrival":1574,"crowd":"concert","budget":697,"patience":80},"tick":1133,"outcome":{"missed":"no_meat"}},{"customer":{"arrival":1575,"crowd":"concert","budget":684,"patience":48},"tick":1133,"outcome":{"missed":"no_meat"}},{"customer":{"arrival":1581,"crowd":"concert","budget":845,"patience":72},"tick":1133,"outcome":{"missed":"no_meat"}},{"customer":{"arrival":1595,"crowd":"concert","budget":721,"patience":40},"tick":1133,"outcome":{"missed":"no_meat"}},{"customer":{"arrival":1616,"crowd":"concert","budget":983,"patience":44},"tick":1133,"outcome":{"missed":"no_meat"}},{"customer":{"arrival":1628,"crowd":"regulars","budget":507,"patience":68},"tick":1133,"outcome":{"missed":"no_meat"}},{"customer":{"arrival":1662,"crowd":"concert","budget":828,"patience":48},"tick":1133,"outcome":{"missed":"no_meat"}},{"customer":{"arrival":1691,"crowd":"regulars","budget":615,"patience":124},"tick":1133,"outcome":{"missed":"no_meat"}},{"customer":{"arrival":1732,"crowd":"regulars","budget":570,"patience":68},"tick":1133,"outcome":{"missed":"no_meat"}},{"customer":{"arrival":1745,"crowd":"regulars","budget":803,"patience":108},"tick":1133,"outcome":{"missed":"no_meat"}},{"customer":{"arrival":1810,"crowd":"regulars","budget":630,"patience":136},"tick":1133,"outcome":{"missed":"no_meat"}},{"customer":{"arrival":1854,"crowd":"regulars","budget":688,"patience":88},"tick":1133,"outcome":{"missed":"no_meat"}}],"arm":24,"is_closed":true,"gas_meter":135960}}
