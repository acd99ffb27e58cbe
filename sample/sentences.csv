samoan,translation
ʻUa alu le tama.,The boy has gone.
ʻO le fale lenei.,This is the house.
'O le tama lenei.,This is the boy.
ʻO le tamā lenei.,This is the father.
ʻO le teine lenei.,This is the girl.
ʻO le tinā lenei.,This is the mother.
‘O le va’a lenei.,This is the boat.
ʻO le iʻa lenei.,This is the fish.
ʻO le tusi lenei.,This is the book.
ʻO le talo lenei.,This is the taro.
ʻO le ʻava lenei.,This is the kava.
ʻO le ava lenei.,This is the passage in the reef.
ʻO le maota lenei.,This is the chief's residence.
ʻO le aliʻi lenei.,This is the chief.
ʻUa sau le tama.,The boy has come.
ʻUa sau le teine.,The girl has come.
ʻUa sau le vaʻa.,The boat has come.
ʻUa sau le pasi.,The bus has come.
ʻUa alu le pasi.,The bus has gone.
ʻUa alu le tinā.,The mother has gone.
ʻUa moe le tama.,The boy is asleep.
ʻUa moe le pepe.,The baby is asleep.
ʻUa moe le tamā.,The father is asleep.
ʻUa tagi le pepe.,The baby is crying.
ʻUa ʻai le tama.,The boy has eaten.
ʻUa ʻai le pepe.,The baby has eaten.
ʻUa fiafia le teine.,The girl is happy.
ʻUa fiafia le tinā.,The mother is happy.
ʻUa vela le talo.,The taro is cooked.
ʻUa vela le iʻa.,The fish is cooked.
ʻUa afio mai le aliʻi.,The chief has arrived.
ʻUa tōfā le aliʻi.,The chief is asleep.
ʻUa taumafa le aliʻi.,The chief has eaten.
E lelei le tusi.,The book is good.
E lelei le vaʻa.,The boat is good.
E lelei tele le talo.,The taro is very good.
E mānaia le fale.,The house is nice.
E mānaia tele le aso.,The day is very nice.
E mamā le fale.,The house is clean.
E māmā le tusi.,The book is light.
ʻUa alu le tama i le fale.,The boy has gone to the house.
ʻUa alu le teine i le āʻoga.,The girl has gone to school.
ʻUa alu le tamā i le sami.,The father has gone to the sea.
ʻUa alu le vaʻa i le ava.,The boat has gone to the passage in the reef.
ʻUa sau le tama mai le āʻoga.,The boy has come from school.
ʻUa sau le tinā mai le sami.,The mother has come from the sea.
ʻUa ʻai e le teine le iʻa.,The girl has eaten the fish.
ʻO le tama ma le teine.,The boy and the girl.
ʻO le tamā ma le tinā.,The father and the mother.
E lelei le iʻa ma le talo.,The fish and the taro are good.
ʻO loʻu fale lenei.,This is my house.
ʻO lou fale lenei.,This is your house.
ʻO loʻu tamā lenei.,This is my father.
ʻUa sau lou tinā.,Your mother has come.
E fiafia tele loʻu tamā i le ʻava.,My father likes kava very much.
ʻO ai lou igoa?,What is your name?
ʻO fea le pasi?,Where is the bus?
ʻO fea lou vaʻa?,Where is your boat?
"Manuia, faʻafetai.","Fine, thank you."
ʻOu te lē iloa.,I don't know.
ʻOu te alu i le āʻoga.,I go to school.
ʻOu te fia ʻai.,I am hungry.
