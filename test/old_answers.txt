/plan {"steps":[{"report":"A","depth":0,"discipline":"stress","engineer":"bo"},{"report":"C","depth":0,"discipline":"stress","engineer":"cy"},{"report":"B","depth":1,"discipline":"stress","engineer":"bo"}]}
/lookback {"as_of":null,"findings":[{"report":"A","status":"unsupported","lost":["stress"],"unsupported_signatures":[{"signer":"ann","discipline":"stress","signed_at":"2027-01-08T13:51:59.217Z","recorded_by":"ann","recorded_at":"2027-01-08T13:51:59.217Z"}],"affected_citations":[]},{"report":"C","status":"unsupported","lost":["stress"],"unsupported_signatures":[{"signer":"ann","discipline":"stress","signed_at":"2027-01-08T13:51:59.218Z","recorded_by":"ann","recorded_at":"2027-01-08T13:51:59.218Z"}],"affected_citations":[]},{"report":"B","status":"unsupported","lost":["stress"],"unsupported_signatures":[{"signer":"ann","discipline":"stress","signed_at":"2027-01-08T13:51:59.217Z","recorded_by":"ann","recorded_at":"2027-01-08T13:51:59.217Z"}],"affected_citations":["A"]}]}
/reports {"reports":[{"number":"A","title":"Load test","part_family":"wing","disciplines":["stress"],"authors":["wes"],"cites":[],"recorded_by":"quinn","recorded_at":"2027-01-08T13:51:59.214Z","status":"unsupported","lost":["stress"],"unsigned":[],"signatures":[{"signer":"ann","discipline":"stress","signed_at":"2027-01-08T13:51:59.217Z","recorded_by":"ann","recorded_at":"2027-01-08T13:51:59.217Z","is_valid":false}]},{"number":"B","title":"Load test","part_family":"wing","disciplines":["stress"],"authors":["wes"],"cites":["A"],"recorded_by":"quinn","recorded_at":"2027-01-08T13:51:59.215Z","status":"unsupported","lost":["stress"],"unsigned":[],"signatures":[{"signer":"ann","discipline":"stress","signed_at":"2027-01-08T13:51:59.217Z","recorded_by":"ann","recorded_at":"2027-01-08T13:51:59.217Z","is_valid":false}]},{"number":"C","title":"Load test","part_family":"wing","disciplines":["stress"],"authors":["wes"],"cites":[],"recorded_by":"quinn","recorded_at":"2027-01-08T13:51:59.216Z","status":"unsupported","lost":["stress"],"unsigned":[],"signatures":[{"signer":"ann","discipline":"stress","signed_at":"2027-01-08T13:51:59.218Z","recorded_by":"ann","recorded_at":"2027-01-08T13:51:59.218Z","is_valid":false}]}],"next":null}
/reports/A {"number":"A","title":"Load test","part_family":"wing","disciplines":["stress"],"authors":["wes"],"cites":[],"recorded_by":"quinn","recorded_at":"2027-01-08T13:51:59.214Z","status":"unsupported","lost":["stress"],"unsigned":[],"signatures":[{"signer":"ann","discipline":"stress","signed_at":"2027-01-08T13:51:59.217Z","recorded_by":"ann","recorded_at":"2027-01-08T13:51:59.217Z","is_valid":false}]}
/reports/B {"number":"B","title":"Load test","part_family":"wing","disciplines":["stress"],"authors":["wes"],"cites":["A"],"recorded_by":"quinn","recorded_at":"2027-01-08T13:51:59.215Z","status":"unsupported","lost":["stress"],"unsigned":[],"signatures":[{"signer":"ann","discipline":"stress","signed_at":"2027-01-08T13:51:59.217Z","recorded_by":"ann","recorded_at":"2027-01-08T13:51:59.217Z","is_valid":false}]}
/reports/C {"number":"C","title":"Load test","part_family":"wing","disciplines":["stress"],"authors":["wes"],"cites":[],"recorded_by":"quinn","recorded_at":"2027-01-08T13:51:59.216Z","status":"unsupported","lost":["stress"],"unsigned":[],"signatures":[{"signer":"ann","discipline":"stress","signed_at":"2027-01-08T13:51:59.218Z","recorded_by":"ann","recorded_at":"2027-01-08T13:51:59.218Z","is_valid":false}]}
/lookback?as_of=2027-01-08T13:52:00Z {"as_of":"2027-01-08T13:52:00.000Z","findings":[{"report":"A","status":"unsupported","lost":["stress"],"unsupported_signatures":[{"signer":"ann","discipline":"stress","signed_at":"2027-01-08T13:51:59.217Z","recorded_by":"ann","recorded_at":"2027-01-08T13:51:59.217Z"}],"affected_citations":[]},{"report":"C","status":"unsupported","lost":["stress"],"unsupported_signatures":[{"signer":"ann","discipline":"stress","signed_at":"2027-01-08T13:51:59.218Z","recorded_by":"ann","recorded_at":"2027-01-08T13:51:59.218Z"}],"affected_citations":[]},{"report":"B","status":"unsupported","lost":["stress"],"unsupported_signatures":[{"signer":"ann","discipline":"stress","signed_at":"2027-01-08T13:51:59.217Z","recorded_by":"ann","recorded_at":"2027-01-08T13:51:59.217Z"}],"affected_citations":["A"]}]}
/reports?as_of=2027-01-08T13:52:00Z {"reports":[{"number":"A","title":"Load test","part_family":"wing","disciplines":["stress"],"authors":["wes"],"cites":[],"recorded_by":"quinn","recorded_at":"2027-01-08T13:51:59.214Z","status":"unsupported","lost":["stress"],"unsigned":[],"signatures":[{"signer":"ann","discipline":"stress","signed_at":"2027-01-08T13:51:59.217Z","recorded_by":"ann","recorded_at":"2027-01-08T13:51:59.217Z","is_valid":false}]},{"number":"B","title":"Load test","part_family":"wing","disciplines":["stress"],"authors":["wes"],"cites":["A"],"recorded_by":"quinn","recorded_at":"2027-01-08T13:51:59.215Z","status":"unsupported","lost":["stress"],"unsigned":[],"signatures":[{"signer":"ann","discipline":"stress","signed_at":"2027-01-08T13:51:59.217Z","recorded_by":"ann","recorded_at":"2027-01-08T13:51:59.217Z","is_valid":false}]},{"number":"C","title":"Load test","part_family":"wing","disciplines":["stress"],"authors":["wes"],"cites":[],"recorded_by":"quinn","recorded_at":"2027-01-08T13:51:59.216Z","status":"unsupported","lost":["stress"],"unsigned":[],"signatures":[{"signer":"ann","discipline":"stress","signed_at":"2027-01-08T13:51:59.218Z","recorded_by":"ann","recorded_at":"2027-01-08T13:51:59.218Z","is_valid":false}]}],"next":null}
/reports/A?as_of=2027-01-08T13:52:00Z {"number":"A","title":"Load test","part_family":"wing","disciplines":["stress"],"authors":["wes"],"cites":[],"recorded_by":"quinn","recorded_at":"2027-01-08T13:51:59.214Z","status":"unsupported","lost":["stress"],"unsigned":[],"signatures":[{"signer":"ann","discipline":"stress","signed_at":"2027-01-08T13:51:59.217Z","recorded_by":"ann","recorded_at":"2027-01-08T13:51:59.217Z","is_valid":false}]}
/reports/B?as_of=2027-01-08T13:52:00Z {"number":"B","title":"Load test","part_family":"wing","disciplines":["stress"],"authors":["wes"],"cites":["A"],"recorded_by":"quinn","recorded_at":"2027-01-08T13:51:59.215Z","status":"unsupported","lost":["stress"],"unsigned":[],"signatures":[{"signer":"ann","discipline":"stress","signed_at":"2027-01-08T13:51:59.217Z","recorded_by":"ann","recorded_at":"2027-01-08T13:51:59.217Z","is_valid":false}]}
/reports/C?as_of=2027-01-08T13:52:00Z {"number":"C","title":"Load test","part_family":"wing","disciplines":["stress"],"authors":["wes"],"cites":[],"recorded_by":"quinn","recorded_at":"2027-01-08T13:51:59.216Z","status":"unsupported","lost":["stress"],"unsigned":[],"signatures":[{"signer":"ann","discipline":"stress","signed_at":"2027-01-08T13:51:59.218Z","recorded_by":"ann","recorded_at":"2027-01-08T13:51:59.218Z","is_valid":false}]}
