{"ledger":{"borrower":"Dr. Ines Marlowe\nDepartment of Zoology\n3 College Green, Ashby","museums":[[1,{"code":"KBM","name":"Kestrel Bay Museum","curator":"Dr. Miriam Okafor, Entomology","address":"14 Harbor Parade\nKestrel Bay 7012","box_size":24}],[8,{"code":"MHNV","name":"Museo de Historia Natural de Valdoro","curator":"Dr. Tomás Quispe","address":"Avenida de los Cedros 220\nValdoro","box_size":24}],[13,{"code":"TUIC","name":"Thornleigh University Insect Collection","curator":"Priya Raman, Collection Manager","address":"Wallace Building, Room 12\nThornleigh","box_size":24}]],"loans":[[2,{"museum":1,"terms":{"number":"E-114","due":"2027-02-17","permission":"One paratype of each new species (letter from M. Okafor)"}}],[6,{"museum":1,"terms":{"number":"E-231","due":"2027-12-16","permission":""}}],[9,{"museum":8,"terms":{"number":"P-0931","due":"2027-03-24","permission":"Up to three duplicates from any long series"}}],[14,{"museum":13,"terms":{"number":"L-07","due":"2027-08-08","permission":""}}]],"lots":[[3,{"owner":1,"loan":2,"entry":{"label":"Carabidae","details":"Peru, canopy fogging","borrowed":48},"specimens":[{"name":"Agra lucens","status":"holotype","note":"♂, KBM 40217","fate":"returned"},{"name":"Agra lucens","status":"paratype","note":"","fate":"returned"},{"name":"Agra lucens","status":"paratype","note":"","fate":"returned"},{"name":"Agra lucens","status":"paratype","note":"","fate":"returned"},{"name":"Agra lucens","status":"paratype","note":"","fate":"returned"},{"name":"Agra lucens","status":"paratype","note":"","fate":"returned"},{"name":"Agra lucens","status":"paratype","note":"","fate":"returned"},{"name":"Agra lucens","status":"paratype","note":"","fate":"kept"},{"name":"Lebia nebulosa","status":"ordinary","note":"","fate":"returned"},{"name":"Lebia nebulosa","status":"ordinary","note":"","fate":"returned"},{"name":"Lebia nebulosa","status":"ordinary","note":"","fate":"returned"},{"name":"Lebia nebulosa","status":"ordinary","note":"","fate":"returned"},{"name":"Lebia nebulosa","status":"ordinary","note":"","fate":"returned"},{"name":"Lebia nebulosa","status":"ordinary","note":"","fate":"returned"},{"name":"Lebia nebulosa","status":"ordinary","note":"","fate":"returned"},{"name":"Lebia nebulosa","status":"ordinary","note":"","fate":"returned"},{"name":"Lebia nebulosa","status":"ordinary","note":"","fate":"returned"},{"name":"Lebia nebulosa","status":"ordinary","note":"","fate":"returned"},{"name":"Lebia nebulosa","status":"ordinary","note":"","fate":"returned"},{"name":"Calleida vespertina","status":"ordinary","note":"","fate":"held"},{"name":"Calleida vespertina","status":"ordinary","note":"","fate":"held"},{"name":"Calleida vespertina","status":"ordinary","note":"","fate":"held"},{"name":"Calleida vespertina","status":"ordinary","note":"","fate":"held"},{"name":"Calleida vespertina","status":"ordinary","note":"","fate":"held"},{"name":"Calleida vespertina","status":"ordinary","note":"","fate":"held"},{"name":"Calleida vespertina","status":"ordinary","note":"","fate":"held"},{"name":"Calleida vespertina","status":"ordinary","note":"","fate":"held"},{"name":"Calleida vespertina","status":"ordinary","note":"","fate":"held"},{"name":"Agra lucens Erwin","status":"holotype","note":"","fate":"held"},{"name":"cf. Agra lucens","status":"holotype","note":"","fate":"held"},{"name":"Carabidae","status":"holotype","note":"","fate":"held"},{"name":"Carabidae","status":"ordinary","note":"","fate":"held"},{"name":"Carabidae","status":"ordinary","note":"","fate":"held"},{"name":"Carabidae","status":"ordinary","note":"","fate":"held"},{"name":"Carabidae","status":"ordinary","note":"","fate":"held"},{"name":"Carabidae","status":"ordinary","note":"","fate":"held"},{"name":"Carabidae","status":"ordinary","note":"","fate":"held"},{"name":"Carabidae","status":"ordinary","note":"","fate":"held"},{"name":"Carabidae","status":"ordinary","note":"","fate":"held"},{"name":"Carabidae","status":"ordinary","note":"","fate":"held"},{"name":"Carabidae","status":"ordinary","note":"","fate":"held"},{"name":"Carabidae","status":"ordinary","note":"","fate":"held"},{"name":"Carabidae","status":"ordinary","note":"","fate":"held"},{"name":"Carabidae","status":"ordinary","note":"","fate":"held"},{"name":"Carabidae","status":"ordinary","note":"","fate":"held"},{"name":"Carabidae","status":"ordinary","note":"","fate":"held"},{"name":"Carabidae","status":"ordinary","note":"","fate":"held"},{"name":"Carabidae","status":"ordinary","note":"","fate":"held"}]}],[4,{"owner":1,"loan":2,"entry":{"label":"Cerambycidae","details":"Peru, at light","borrowed":17},"specimens":[{"name":"Oreodera fumosa","status":"ordinary","note":"","fate":"returned"},{"name":"Oreodera fumosa","status":"ordinary","note":"","fate":"returned"},{"name":"Oreodera fumosa","status":"ordinary","note":"","fate":"returned"},{"name":"Oreodera fumosa","status":"ordinary","note":"","fate":"returned"},{"name":"Oreodera fumosa","status":"ordinary","note":"","fate":"returned"},{"name":"Oreodera fumosa","status":"ordinary","note":"","fate":"returned"},{"name":"Oreodera fumosa","status":"ordinary","note":"","fate":"returned"},{"name":"Oreodera fumosa","status":"ordinary","note":"","fate":"returned"},{"name":"Colobothea tigrina","status":"ordinary","note":"","fate":"held"},{"name":"Colobothea tigrina","status":"ordinary","note":"","fate":"held"},{"name":"Colobothea tigrina","status":"ordinary","note":"","fate":"held"},{"name":"Colobothea tigrina","status":"ordinary","note":"","fate":"held"},{"name":"Colobothea tigrina","status":"ordinary","note":"","fate":"held"},{"name":"Cerambycidae","status":"ordinary","note":"","fate":"held"},{"name":"Cerambycidae","status":"ordinary","note":"","fate":"held"},{"name":"Cerambycidae","status":"ordinary","note":"","fate":"held"},{"name":"Cerambycidae","status":"ordinary","note":"","fate":"held"}]}],[5,{"owner":1,"loan":2,"entry":{"label":"Buprestidae","details":"Bolivia, on felled trees","borrowed":14},"specimens":[{"name":"Agrilus smaragdulus","status":"ordinary","note":"","fate":"held"},{"name":"Agrilus smaragdulus","status":"ordinary","note":"","fate":"held"},{"name":"Agrilus smaragdulus","status":"ordinary","note":"","fate":"held"},{"name":"Agrilus smaragdulus","status":"ordinary","note":"","fate":"held"},{"name":"Agrilus smaragdulus","status":"ordinary","note":"","fate":"held"},{"name":"Agrilus smaragdulus","status":"ordinary","note":"","fate":"held"},{"name":"Agrilus smaragdulus","status":"ordinary","note":"","fate":"held"},{"name":"Agrilus smaragdulus","status":"ordinary","note":"","fate":"held"},{"name":"Chrysobothris ardens","status":"ordinary","note":"","fate":"held"},{"name":"Chrysobothris ardens","status":"ordinary","note":"","fate":"held"},{"name":"Chrysobothris ardens","status":"ordinary","note":"","fate":"held"},{"name":"Chrysobothris ardens","status":"ordinary","note":"","fate":"held"},{"name":"Chrysobothris ardens","status":"ordinary","note":"","fate":"held"},{"name":"Chrysobothris ardens","status":"ordinary","note":"","fate":"held"}]}],[7,{"owner":1,"loan":6,"entry":{"label":"Carabidae","details":"Ecuador, flight traps","borrowed":26},"specimens":[{"name":"Lebia nebulosa","status":"ordinary","note":"","fate":"returned"},{"name":"Lebia nebulosa","status":"ordinary","note":"","fate":"returned"},{"name":"Lebia nebulosa","status":"ordinary","note":"","fate":"returned"},{"name":"Lebia nebulosa","status":"ordinary","note":"","fate":"returned"},{"name":"Carabidae","status":"ordinary","note":"","fate":"held"},{"name":"Carabidae","status":"ordinary","note":"","fate":"held"},{"name":"Carabidae","status":"ordinary","note":"","fate":"held"},{"name":"Carabidae","status":"ordinary","note":"","fate":"held"},{"name":"Carabidae","status":"ordinary","note":"","fate":"held"},{"name":"Carabidae","status":"ordinary","note":"","fate":"held"},{"name":"Carabidae","status":"ordinary","note":"","fate":"held"},{"name":"Carabidae","status":"ordinary","note":"","fate":"held"},{"name":"Carabidae","status":"ordinary","note":"","fate":"held"},{"name":"Carabidae","status":"ordinary","note":"","fate":"held"},{"name":"Carabidae","status":"ordinary","note":"","fate":"held"},{"name":"Carabidae","status":"ordinary","note":"","fate":"held"},{"name":"Carabidae","status":"ordinary","note":"","fate":"held"},{"name":"Carabidae","status":"ordinary","note":"","fate":"held"},{"name":"Carabidae","status":"ordinary","note":"","fate":"held"},{"name":"Carabidae","status":"ordinary","note":"","fate":"held"},{"name":"Carabidae","status":"ordinary","note":"","fate":"held"},{"name":"Carabidae","status":"ordinary","note":"","fate":"held"},{"name":"Carabidae","status":"ordinary","note":"","fate":"held"},{"name":"Carabidae","status":"ordinary","note":"","fate":"held"},{"name":"Carabidae","status":"ordinary","note":"","fate":"held"},{"name":"Carabidae","status":"ordinary","note":"","fate":"held"}]}],[10,{"owner":8,"loan":9,"entry":{"label":"Carabidae","details":"Cloud forest, 1,800 m","borrowed":36},"specimens":[{"name":"Agra lucens","status":"paratype","note":"","fate":"returned"},{"name":"Agra lucens","status":"paratype","note":"","fate":"returned"},{"name":"Agra lucens","status":"paratype","note":"","fate":"returned"},{"name":"Agra lucens","status":"paratype","note":"","fate":"returned"},{"name":"Agra lucens","status":"paratype","note":"","fate":"returned"},{"name":"Agra noctiluca","status":"holotype","note":"♀, MHNV 882","fate":"held"},{"name":"Agra noctiluca","status":"paratype","note":"","fate":"held"},{"name":"Agra noctiluca","status":"paratype","note":"","fate":"held"},{"name":"Agra noctiluca","status":"paratype","note":"","fate":"held"},{"name":"Agra noctiluca","status":"paratype","note":"","fate":"held"},{"name":"Agra noctiluca","status":"paratype","note":"","fate":"held"},{"name":"Agra noctiluca","status":"paratype","note":"","fate":"held"},{"name":"Agra noctiluca","status":"paratype","note":"","fate":"held"},{"name":"Lebia nebulosa","status":"ordinary","note":"","fate":"held"},{"name":"Lebia nebulosa","status":"ordinary","note":"","fate":"held"},{"name":"Lebia nebulosa","status":"ordinary","note":"","fate":"held"},{"name":"Lebia nebulosa","status":"ordinary","note":"","fate":"held"},{"name":"Lebia nebulosa","status":"ordinary","note":"","fate":"held"},{"name":"Lebia nebulosa","status":"ordinary","note":"","fate":"held"},{"name":"Lebia nebulosa","status":"ordinary","note":"","fate":"held"},{"name":"Lebia nebulosa","status":"ordinary","note":"","fate":"held"},{"name":"Lebia nebulosa","status":"ordinary","note":"","fate":"held"},{"name":"Lebia nebulosa","status":"ordinary","note":"","fate":"held"},{"name":"Carabidae","status":"ordinary","note":"","fate":"held"},{"name":"Carabidae","status":"ordinary","note":"","fate":"held"},{"name":"Carabidae","status":"ordinary","note":"","fate":"held"},{"name":"Carabidae","status":"ordinary","note":"","fate":"held"},{"name":"Carabidae","status":"ordinary","note":"","fate":"held"},{"name":"Carabidae","status":"ordinary","note":"","fate":"held"},{"name":"Carabidae","status":"ordinary","note":"","fate":"held"},{"name":"Carabidae","status":"ordinary","note":"","fate":"held"},{"name":"Carabidae","status":"ordinary","note":"","fate":"held"},{"name":"Carabidae","status":"ordinary","note":"","fate":"held"},{"name":"Carabidae","status":"ordinary","note":"","fate":"held"},{"name":"Carabidae","status":"ordinary","note":"","fate":"held"},{"name":"Carabidae","status":"ordinary","note":"","fate":"held"}]}],[11,{"owner":8,"loan":9,"entry":{"label":"Curculionidae","details":"On palm flowers","borrowed":44},"specimens":[{"name":"Cholus palmarum","status":"ordinary","note":"","fate":"returned"},{"name":"Cholus palmarum","status":"ordinary","note":"","fate":"returned"},{"name":"Cholus palmarum","status":"ordinary","note":"","fate":"returned"},{"name":"Cholus palmarum","status":"ordinary","note":"","fate":"returned"},{"name":"Cholus palmarum","status":"ordinary","note":"","fate":"returned"},{"name":"Cholus palmarum","status":"ordinary","note":"","fate":"returned"},{"name":"Cholus palmarum","status":"ordinary","note":"","fate":"returned"},{"name":"Cholus palmarum","status":"ordinary","note":"","fate":"returned"},{"name":"Cholus palmarum","status":"ordinary","note":"","fate":"returned"},{"name":"Cholus palmarum","status":"ordinary","note":"","fate":"returned"},{"name":"Cholus palmarum","status":"ordinary","note":"","fate":"returned"},{"name":"Cholus palmarum","status":"ordinary","note":"","fate":"returned"},{"name":"Cholus palmarum","status":"ordinary","note":"","fate":"returned"},{"name":"Cholus palmarum","status":"ordinary","note":"","fate":"returned"},{"name":"Cholus palmarum","status":"ordinary","note":"","fate":"returned"},{"name":"Cholus palmarum","status":"ordinary","note":"","fate":"returned"},{"name":"Cholus palmarum","status":"ordinary","note":"","fate":"returned"},{"name":"Cholus palmarum","status":"ordinary","note":"","fate":"kept"},{"name":"Cholus palmarum","status":"ordinary","note":"","fate":"kept"},{"name":"Cholus palmarum","status":"ordinary","note":"","fate":"kept"},{"name":"Heilipus ocellifer","status":"ordinary","note":"","fate":"held"},{"name":"Heilipus ocellifer","status":"ordinary","note":"","fate":"held"},{"name":"Heilipus ocellifer","status":"ordinary","note":"","fate":"held"},{"name":"Heilipus ocellifer","status":"ordinary","note":"","fate":"held"},{"name":"Heilipus ocellifer","status":"ordinary","note":"","fate":"held"},{"name":"Heilipus ocellifer","status":"ordinary","note":"","fate":"held"},{"name":"Heilipus ocellifer","status":"ordinary","note":"","fate":"held"},{"name":"Heilipus ocellifer","status":"ordinary","note":"","fate":"held"},{"name":"Heilipus ocellifer","status":"ordinary","note":"","fate":"held"},{"name":"Heilipus ocellifer","status":"ordinary","note":"","fate":"held"},{"name":"Heilipus ocellifer","status":"ordinary","note":"","fate":"held"},{"name":"Heilipus ocellifer","status":"ordinary","note":"","fate":"held"},{"name":"Curculionidae","status":"ordinary","note":"","fate":"held"},{"name":"Curculionidae","status":"ordinary","note":"","fate":"held"},{"name":"Curculionidae","status":"ordinary","note":"","fate":"held"},{"name":"Curculionidae","status":"ordinary","note":"","fate":"held"},{"name":"Curculionidae","status":"ordinary","note":"","fate":"held"},{"name":"Curculionidae","status":"ordinary","note":"","fate":"held"},{"name":"Curculionidae","status":"ordinary","note":"","fate":"held"},{"name":"Curculionidae","status":"ordinary","note":"","fate":"held"},{"name":"Curculionidae","status":"ordinary","note":"","fate":"held"},{"name":"Curculionidae","status":"ordinary","note":"","fate":"held"},{"name":"Curculionidae","status":"ordinary","note":"","fate":"held"},{"name":"Curculionidae","status":"ordinary","note":"","fate":"held"}]}],[12,{"owner":8,"loan":9,"entry":{"label":"Scarabaeidae","details":"Baited pitfalls","borrowed":21},"specimens":[{"name":"Canthon cupreolus","status":"ordinary","note":"","fate":"held"},{"name":"Canthon cupreolus","status":"ordinary","note":"","fate":"held"},{"name":"Canthon cupreolus","status":"ordinary","note":"","fate":"held"},{"name":"Canthon cupreolus","status":"ordinary","note":"","fate":"held"},{"name":"Canthon cupreolus","status":"ordinary","note":"","fate":"held"},{"name":"Canthon cupreolus","status":"ordinary","note":"","fate":"held"},{"name":"Canthon cupreolus","status":"ordinary","note":"","fate":"held"},{"name":"Canthon cupreolus","status":"ordinary","note":"","fate":"held"},{"name":"Canthon cupreolus","status":"ordinary","note":"","fate":"held"},{"name":"Canthon cupreolus","status":"ordinary","note":"","fate":"held"},{"name":"Canthon cupreolus","status":"ordinary","note":"","fate":"held"},{"name":"Canthon cupreolus","status":"ordinary","note":"","fate":"held"},{"name":"Canthon cupreolus","status":"ordinary","note":"","fate":"held"},{"name":"Scarabaeidae","status":"ordinary","note":"","fate":"held"},{"name":"Scarabaeidae","status":"ordinary","note":"","fate":"held"},{"name":"Scarabaeidae","status":"ordinary","note":"","fate":"held"},{"name":"Scarabaeidae","status":"ordinary","note":"","fate":"held"},{"name":"Scarabaeidae","status":"ordinary","note":"","fate":"held"},{"name":"Scarabaeidae","status":"ordinary","note":"","fate":"held"},{"name":"Scarabaeidae","status":"ordinary","note":"","fate":"held"},{"name":"Scarabaeidae","status":"ordinary","note":"","fate":"held"}]}],[15,{"owner":13,"loan":14,"entry":{"label":"Staphylinidae","details":"Panama, sifted leaf litter","borrowed":52},"specimens":[{"name":"Staphylinidae","status":"ordinary","note":"","fate":"held"},{"name":"Staphylinidae","status":"ordinary","note":"","fate":"held"},{"name":"Staphylinidae","status":"ordinary","note":"","fate":"held"},{"name":"Staphylinidae","status":"ordinary","note":"","fate":"held"},{"name":"Staphylinidae","status":"ordinary","note":"","fate":"held"},{"name":"Staphylinidae","status":"ordinary","note":"","fate":"held"},{"name":"Staphylinidae","status":"ordinary","note":"","fate":"held"},{"name":"Staphylinidae","status":"ordinary","note":"","fate":"held"},{"name":"Staphylinidae","status":"ordinary","note":"","fate":"held"},{"name":"Staphylinidae","status":"ordinary","note":"","fate":"held"},{"name":"Staphylinidae","status":"ordinary","note":"","fate":"held"},{"name":"Staphylinidae","status":"ordinary","note":"","fate":"held"},{"name":"Staphylinidae","status":"ordinary","note":"","fate":"held"},{"name":"Staphylinidae","status":"ordinary","note":"","fate":"held"},{"name":"Staphylinidae","status":"ordinary","note":"","fate":"held"},{"name":"Staphylinidae","status":"ordinary","note":"","fate":"held"},{"name":"Staphylinidae","status":"ordinary","note":"","fate":"held"},{"name":"Staphylinidae","status":"ordinary","note":"","fate":"held"},{"name":"Staphylinidae","status":"ordinary","note":"","fate":"held"},{"name":"Staphylinidae","status":"ordinary","note":"","fate":"held"},{"name":"Staphylinidae","status":"ordinary","note":"","fate":"held"},{"name":"Staphylinidae","status":"ordinary","note":"","fate":"held"},{"name":"Staphylinidae","status":"ordinary","note":"","fate":"held"},{"name":"Staphylinidae","status":"ordinary","note":"","fate":"held"},{"name":"Staphylinidae","status":"ordinary","note":"","fate":"held"},{"name":"Staphylinidae","status":"ordinary","note":"","fate":"held"},{"name":"Staphylinidae","status":"ordinary","note":"","fate":"held"},{"name":"Staphylinidae","status":"ordinary","note":"","fate":"held"},{"name":"Staphylinidae","status":"ordinary","note":"","fate":"held"},{"name":"Staphylinidae","status":"ordinary","note":"","fate":"held"},{"name":"Staphylinidae","status":"ordinary","note":"","fate":"held"},{"name":"Staphylinidae","status":"ordinary","note":"","fate":"held"},{"name":"Staphylinidae","status":"ordinary","note":"","fate":"held"},{"name":"Staphylinidae","status":"ordinary","note":"","fate":"held"},{"name":"Staphylinidae","status":"ordinary","note":"","fate":"held"},{"name":"Staphylinidae","status":"ordinary","note":"","fate":"held"},{"name":"Staphylinidae","status":"ordinary","note":"","fate":"held"},{"name":"Staphylinidae","status":"ordinary","note":"","fate":"held"},{"name":"Staphylinidae","status":"ordinary","note":"","fate":"held"},{"name":"Staphylinidae","status":"ordinary","note":"","fate":"held"},{"name":"Staphylinidae","status":"ordinary","note":"","fate":"held"},{"name":"Staphylinidae","status":"ordinary","note":"","fate":"held"},{"name":"Staphylinidae","status":"ordinary","note":"","fate":"held"},{"name":"Staphylinidae","status":"ordinary","note":"","fate":"held"},{"name":"Staphylinidae","status":"ordinary","note":"","fate":"held"},{"name":"Staphylinidae","status":"ordinary","note":"","fate":"held"},{"name":"Staphylinidae","status":"ordinary","note":"","fate":"held"},{"name":"Staphylinidae","status":"ordinary","note":"","fate":"held"},{"name":"Staphylinidae","status":"ordinary","note":"","fate":"held"},{"name":"Staphylinidae","status":"ordinary","note":"","fate":"held"},{"name":"Staphylinidae","status":"ordinary","note":"","fate":"held"},{"name":"Staphylinidae","status":"ordinary","note":"","fate":"held"}]}],[16,{"owner":13,"loan":14,"entry":{"label":"Chrysomelidae","details":"Costa Rica, swept","borrowed":30},"specimens":[{"name":"Platyphora gemmata","status":"ordinary","note":"","fate":"held"},{"name":"Platyphora gemmata","status":"ordinary","note":"","fate":"held"},{"name":"Platyphora gemmata","status":"ordinary","note":"","fate":"held"},{"name":"Platyphora gemmata","status":"ordinary","note":"","fate":"held"},{"name":"Platyphora gemmata","status":"ordinary","note":"","fate":"held"},{"name":"Platyphora gemmata","status":"ordinary","note":"","fate":"held"},{"name":"Platyphora gemmata","status":"ordinary","note":"","fate":"held"},{"name":"Platyphora gemmata","status":"ordinary","note":"","fate":"held"},{"name":"Platyphora gemmata","status":"ordinary","note":"","fate":"held"},{"name":"Platyphora gemmata","status":"ordinary","note":"","fate":"held"},{"name":"Platyphora gemmata","status":"ordinary","note":"","fate":"held"},{"name":"Platyphora gemmata","status":"ordinary","note":"","fate":"held"},{"name":"Chrysomelidae","status":"ordinary","note":"","fate":"held"},{"name":"Chrysomelidae","status":"ordinary","note":"","fate":"held"},{"name":"Chrysomelidae","status":"ordinary","note":"","fate":"held"},{"name":"Chrysomelidae","status":"ordinary","note":"","fate":"held"},{"name":"Chrysomelidae","status":"ordinary","note":"","fate":"held"},{"name":"Chrysomelidae","status":"ordinary","note":"","fate":"held"},{"name":"Chrysomelidae","status":"ordinary","note":"","fate":"held"},{"name":"Chrysomelidae","status":"ordinary","note":"","fate":"held"},{"name":"Chrysomelidae","status":"ordinary","note":"","fate":"held"},{"name":"Chrysomelidae","status":"ordinary","note":"","fate":"held"},{"name":"Chrysomelidae","status":"ordinary","note":"","fate":"held"},{"name":"Chrysomelidae","status":"ordinary","note":"","fate":"held"},{"name":"Chrysomelidae","status":"ordinary","note":"","fate":"held"},{"name":"Chrysomelidae","status":"ordinary","note":"","fate":"held"},{"name":"Chrysomelidae","status":"ordinary","note":"","fate":"held"},{"name":"Chrysomelidae","status":"ordinary","note":"","fate":"held"},{"name":"Chrysomelidae","status":"ordinary","note":"","fate":"held"},{"name":"Chrysomelidae","status":"ordinary","note":"","fate":"held"}]}]],"shipments":[],"next_id":17},"is_example":true}
